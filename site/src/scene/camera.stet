// Turns points in the building into points on the screen, and works out which cells can be seen.
import ../house/building { Building }
import ../house/grid { Direction }
import ../house/space { Point }

// Nothing nearer than this many meters is drawn.
pub const nearest = 0.02

// `tilt` slides the picture up or down and doesn't turn it, so that upright lines stay upright.
pub data Camera { eye: Point, forward: Point, tilt: F64, width: F64, height: F64 }

// How many pixels a meter covers, when it's a meter away.
pub fn Camera.zoom(self) -> F64 { max(@width * 0.5, @height * 0.62) }

// The point as the camera has it, with x to the right, y ahead and z up.
pub fn Camera.relative(self, point: Point) -> Point {
  (x, y) = (point.x - @eye.x, point.y - @eye.y)
  Point {
    x: y * @forward.x - x * @forward.y,
    y: x * @forward.x + y * @forward.y,
    z: point.z - @eye.z,
  }
}

// `scale` is how many pixels a meter covers there.
pub data Pixel { x: F64, y: F64, scale: F64 }

pub fn Camera.project(self, seen: Point) -> Pixel {
  scale = @zoom() / seen.y
  Pixel {
    x: @width / 2.0 + seen.x * scale,
    y: @height / 2.0 + @tilt * @zoom() - seen.z * scale,
    scale,
  }
}

// Where a small thing appears, or none if it's behind the camera or almost touching it.
pub fn Camera.pixel(self, point: Point) -> Pixel? {
  seen = @relative(point)
  if seen.y < 0.2 { none } else { @project(seen) }
}

// The corners of the part of a polygon that's in front of the camera.
pub fn Camera.outline(self, corners: [Point]) -> List<Pixel> {
  var pixels = List<Pixel>(), previous = @relative(corners[corners.size - 1])
  for corner in corners {
    seen = @relative(corner)
    if (seen.y >= nearest) != (previous.y >= nearest) {
      pixels.push(@project(crossing(previous, seen)))
    }

    if seen.y >= nearest { pixels.push(@project(seen)) }
    previous = seen
  }

  pixels
}

fn crossing(from: Point, to: Point) -> Point {
  from + (to - from) * ((nearest - from.y) / (to.y - from.y))
}

// A cell, and the stretch of the screen through which it's seen.
data Glimpse { cell: Size, left: F64, right: F64 }

// The cells that show, in the order to paint them, which is the furthest first. `swings` has how
// far open each door is.
pub fn Camera.visible_cells(self, building: Building, swings: [F64], from: Size) -> List<Size> {
  var cells = List<Size>(), pending = Deque<Glimpse>()
  pending.push_back(Glimpse { cell: from, left: 0.0, right: @width })
  while pending.pop_front() is some(glimpse) {
    if not cells.has(glimpse.cell) { cells.push(glimpse.cell) }
    for side in Direction.all {
      // A line of sight never turns back toward the camera's cell.
      if (building.center(glimpse.cell) - building.center(from)).dot(space.unit(side)) < 0.0 {
        continue
      }

      if @look_through(building, swings, glimpse, side) is some(next) { pending.push_back(next) }
    }
  }

  cells.reversed()
}

fn Camera.look_through(
  self,
  building: Building,
  swings: [F64],
  glimpse: Glimpse,
  side: Direction,
) -> Glimpse? {
  exit = try building.layout.exit(glimpse.cell, side)
  if exit.door is some(door) and swings[door] == 0.0 { return none }
  middle = space.threshold(building.layout.cells[glimpse.cell], side)

  // An opening that the camera is standing in has no width on the screen, but hides nothing.
  if (middle - @eye).dot(space.unit(side)) < 0.1 { return Glimpse { ..glimpse, cell: exit.to } }

  width = if exit.door is none { space.cell_size } else { space.door_width }
  half = space.unit(side.right()) * (width / 2.0)
  edges = @outline([middle - half, middle + half]).map(pixel => pixel.x)
  (left, right) = (max(glimpse.left, try edges.min()), min(glimpse.right, try edges.max()))
  if left < right { Glimpse { cell: exit.to, left, right } } else { none }
}
