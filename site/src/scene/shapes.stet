// The flat pieces that the building is drawn from.
import ../house/grid { Direction }
import ../house/layout { Cell }
import ../house/space { Point }
import ./light { Color }

// Some polygons of one color in one plane, which show only from the side that `normal` points to.
// The light on them is measured along the line between `from` and `to`. A face with a `glow` gives
// its own light instead, and that number is its opacity.
pub data Face {
  polygons: List<List<Point>>,
  color: Color,
  normal: Point,
  from: Point,
  to: Point,
  glow: F64? = none,
}

// A polygon that's lit evenly.
pub fn patch(take corners: List<Point>, color: Color, normal: Point) -> Face {
  middle = (corners[0] + corners[corners.size / 2]) / 2.0
  Face { polygons: [corners], color, normal, from: middle, to: middle }
}

pub fn Face.glowing(take self, opacity: F64 = 1.0) -> Face { Face { ..self, glow: opacity } }

// A rectangle on a wall, in meters from the middle of its foot.
pub data Rect { left: F64, right: F64, bottom: F64, top: F64 }

pub fn rect(left: F64, right: F64, bottom: F64, top: F64) -> Rect {
  Rect { left, right, bottom, top }
}

pub fn Rect.inset(self, by: F64) -> Rect { rect(@left + by, @right - by, @bottom + by, @top - by) }

// A wall to measure from. `across` runs to the right of someone facing it, and `out` toward them.
pub data Wall { foot: Point, across: Point, out: Point }

// On a flight of stairs, the wall slopes with the floor.
pub fn Wall.of(cell: Cell, side: Direction) -> Wall {
  foot = space.threshold(cell, side)
  Wall {
    foot,
    across: space.on_floor(cell, foot + space.unit(side.right())) - foot,
    out: space.on_floor(cell, foot - space.unit(side)) - foot,
  }
}

pub fn Wall.at(self, across: F64, height: F64, out: F64 = 0.0) -> Point {
  @foot + @across * across + space.up(height) + @out * out
}

pub fn Wall.moved_out(self, meters: F64) -> Wall { Wall { ..self, foot: @foot + @out * meters } }

pub fn Wall.paint(self, color: Color, areas: [Rect]) -> Face {
  polygons = areas.map(
    area => [
      @at(area.left, area.bottom),
      @at(area.right, area.bottom),
      @at(area.right, area.top),
      @at(area.left, area.top),
    ].list()
  )

  height = (areas[0].bottom + areas[0].top) / 2.0
  Face { polygons, color, normal: @out, from: @at(-1.0, height), to: @at(1.0, height) }
}

// Paints any shapes, whose corners are each a distance across and a height.
pub fn Wall.stencil(self, color: Color, outlines: [List<(F64, F64)>]) -> Face {
  polygons = outlines.map(outline => outline.map(((across, height)) => @at(across, height)))
  Face { polygons, color, normal: @out, from: @at(-1.0, 1.7), to: @at(1.0, 1.7) }
}

pub fn circle(across: F64, height: F64, radius: F64) -> List<(F64, F64)> {
  List.filled_by(20, i => {
    angle = (18.0 * F64(i)).to_radians()
    (across + radius * angle.cos(), height + radius * angle.sin())
  })
}

// A rectangle that faces up, at the top of `area`, between `back` and `front` meters from the wall.
pub fn Wall.shelf(self, color: Color, area: Rect, back: F64, front: F64) -> Face {
  (far, near) = (@moved_out(back), @moved_out(front))
  patch(
    [
      far.at(area.left, area.top),
      far.at(area.right, area.top),
      near.at(area.right, area.top),
      near.at(area.left, area.top),
    ],
    color,
    space.up(1.0),
  )
}

// A box that stands out from the wall.
pub fn Wall.box(self, color: Color, area: Rect, depth: F64) -> List<Face> {
  [
    @box_side(color * 0.8, area, area.left, depth, @across * -1.0),
    @box_side(color * 0.8, area, area.right, depth, @across),
    @shelf(color * 1.15, area, 0.0, depth),
    @moved_out(depth).paint(color, [area]),
  ]
}

fn Wall.box_side(self, color: Color, area: Rect, across: F64, depth: F64, normal: Point) -> Face {
  front = @moved_out(depth)
  patch(
    [
      @at(across, area.bottom),
      front.at(across, area.bottom),
      front.at(across, area.top),
      @at(across, area.top),
    ],
    color,
    normal,
  )
}
