// The building in meters. x runs east, y runs south and z runs up.
import math { pi, tau }
import ./grid { Direction }
import ./layout { Cell }

pub const cell_size = 2.0
pub const story_height = 3.0
pub const door_width = 1.2

pub data Point { x: F64 = 0.0, y: F64 = 0.0, z: F64 = 0.0 }
pub Point is vector

pub fn up(meters: F64) -> Point { Point { z: meters } }
pub fn unit(side: Direction) -> Point { Point { x: F64(side.dx), y: F64(side.dy) } }

// A heading is in radians, clockwise from north.
pub fn ahead(heading: F64) -> Point { Point { x: heading.sin(), y: -heading.cos() } }
pub fn Point.heading(self) -> F64 { @x.atan2(-@y) }

// The same angle, between -pi and pi.
pub fn wrapped(angle: F64) -> F64 { (angle + pi).floor_mod(tau) - pi }

pub fn Point.dot(self, other: Point) -> F64 { @x * other.x + @y * other.y + @z * other.z }
pub fn Point.length(self) -> F64 { @dot(self).sqrt() }

// A level vector, turned a quarter turn clockwise.
pub fn Point.to_right(self) -> Point { Point { x: -@y, y: @x } }
pub fn Point.flat(self) -> Point { Point { x: @x, y: @y } }

// The middle of a cell's floor.
pub fn center(cell: Cell) -> Point {
  Point {
    x: (F64(cell.spot.x) + 0.5) * cell_size,
    y: (F64(cell.spot.y) + 0.5) * cell_size,
    z: F64(cell.height()) / 4.0 * story_height,
  }
}

// The point of a cell's floor that's directly below or above `point`. Stairs count as a ramp.
pub fn on_floor(cell: Cell, point: Point) -> Point {
  middle = center(cell)
  rise = match cell.ground {
    :lower_flight(uphill) | :upper_flight(uphill) =>
      (point - middle).dot(unit(uphill)) * story_height / 2.0 / cell_size
    :level | :half_landing => 0.0
  }

  Point { ..point, z: middle.z + rise }
}

// The middle of one of a cell's sides, at floor level.
pub fn threshold(cell: Cell, side: Direction) -> Point {
  on_floor(cell, center(cell) + unit(side) * (cell_size / 2.0))
}
