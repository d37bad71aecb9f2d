// Flat drawings, as SVG paths that a canvas can paint too. They're in centimeters, with the floor
// at y = 0 and everything above it negative.

// A shape is filled, unless it has a line's `width`.
pub data Shape { path: Text, color: Literal, width: F64? = none }

pub fn solid(color: Literal, take path: Text) -> Shape { Shape { path, color } }
pub fn line(color: Literal, width: F64, take path: Text) -> Shape { Shape { path, color, width } }

pub fn oval(color: Literal, x: F64, y: F64, across: F64, down: F64) -> Shape {
  half = "a{across} {down} 0 1 0"
  solid(color, "M{x - across} {y}{half} {2.0 * across} 0{half} {-2.0 * across} 0")
}

pub fn disc(color: Literal, x: F64, y: F64, radius: F64) -> Shape {
  oval(color, x, y, radius, radius)
}
