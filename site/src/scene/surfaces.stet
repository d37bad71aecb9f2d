// Floors, ceilings, stairs, walls and windows.
import random { Rng }
import ../house/grid { Direction }
import ../house/layout { Cell }
import ../house/space { Point }
import ./light { Color, hex }
import ./shapes { Face, Rect, Wall, rect }

pub const ceiling_height = 2.8
pub const door_height = 2.15
pub const woodwork = hex(0x6b4630)
const plaster = hex(0xb9ab92)

pub fn tiled_floor(cell: Cell) -> List<Face> {
  wall = Wall.of(cell, :north)
  var faces: List<Face> = [wall.shelf(hex(0x3a3632), rect(-1.0, 1.0, 0.0, 0.0), 0.0, 2.0)]
  for row in 0..4 {
    for column in 0..4 {
      (left, back) = (F64(column) * 0.5 - 1.0, F64(row) * 0.5)
      color = if (row + column) % 2 == 0 { hex(0xcfc3a8) } else { hex(0x3d4248) }
      faces.push(wall.shelf(color, rect(left, left + 0.5, 0.0, 0.0), back, back + 0.5))
    }
  }

  faces
}

pub fn wooden_floor(cell: Cell, edit rng: Rng) -> List<Face> {
  wall = Wall.of(cell, :north)
  var faces: List<Face> = [wall.shelf(hex(0x4a2f1e), rect(-1.0, 1.0, 0.0, 0.0), 0.0, 2.0)]
  for board in 0..8 {
    (left, joint) = (F64(board) * 0.25 - 1.0, 0.5 + rng.float())
    for (back, front) in [(0.0, joint), (joint + 0.01, 2.0)] {
      color = hex(0xa06f45) * (0.85 + 0.2 * rng.float())
      faces.push(wall.shelf(color, rect(left + 0.005, left + 0.245, 0.0, 0.0), back, front))
    }
  }

  faces
}

const steps_in_flight = 8

// Each step is a tread and a riser. They're listed from the bottom, as higher ones may hide lower.
pub fn flight(cell: Cell, uphill: Direction) -> List<Face> {
  (run, rise) =
    (space.cell_size / F64(steps_in_flight), space.story_height / 2.0 / F64(steps_in_flight))
  var faces = List<Face>(), foot = space.threshold(cell, uphill.opposite())
  for _ in 0..steps_in_flight {
    riser = Wall { foot, across: space.unit(uphill.right()), out: space.unit(uphill.opposite()) }
    for (color, half) in [(hex(0xa99c86), 1.0), (hex(0x9c3833), 0.55)] {
      faces.push(riser.paint(color * 0.6, [rect(-half, half, 0.0, rise)]))
      faces.push(riser.paint(color, [rect(-half, half, rise - 0.03, rise)]))
      faces.push(riser.shelf(color * 0.85, rect(-half, half, 0.0, rise), -run, 0.0))
      faces.push(riser.shelf(color * 1.1, rect(-half, half, 0.0, rise), -0.04, 0.0))
    }

    foot = foot + space.unit(uphill) * run + space.up(rise)
  }

  faces
}

// A ceiling of four sunken panels, which slopes wherever the floor does.
pub fn ceiling(cell: Cell) -> List<Face> {
  wall = Wall.of(cell, :north)
  var faces: List<Face> = [ceiling_panel(wall, plaster * 0.42, 0.0, 1.0, 1.0)]
  for (across, out) in [(-0.5, 0.5), (0.5, 0.5), (-0.5, 1.5), (0.5, 1.5)] {
    faces.push(ceiling_panel(wall, plaster * 0.58, across, out, 0.44))
  }

  faces
}

fn ceiling_panel(north: Wall, color: Color, across: F64, out: F64, half: F64) -> Face {
  corners = [(-half, -half), (half, -half), (half, half), (-half, half)]
  downward = Point { x: north.across.z, y: north.out.z, z: -1.0 }
  shapes.patch(
    corners.map(((x, y)) => north.at(across + x, ceiling_height, out: out + y)),
    color,
    downward,
  )
}

// Striped paper over wooden panels. `gap` is half the width of a doorway in the middle, or 0.
pub fn papered_wall(wall: Wall, paper: Color, gap: F64 = 0.0) -> List<Face> {
  stripes = List
    .filled_by(6, i => F64(i) / 3.0 - 0.92)
    .map(left => rect(left, left + 0.17, 0.9, ceiling_height))
  panels = if gap == 0.0 {
    [-0.93, -0.265, 0.4].map(left => rect(left, left + 0.53, 0.24, 0.78))
  } else {
    [-0.95, 0.75].map(left => rect(left, left + 0.2, 0.24, 0.78))
  }

  [
    wall.paint(paper, around(gap, rect(-1.0, 1.0, 0.9, ceiling_height))),
    wall.paint(paper * 1.13, stripes.flat_map(stripe => around(gap, stripe))),
    wall.paint(woodwork, around(gap, rect(-1.0, 1.0, 0.0, 0.92))),
    wall.paint(woodwork * 0.78, panels),
    wall.paint(woodwork * 1.35, around(gap, rect(-1.0, 1.0, 0.88, 0.95))),
    wall.paint(woodwork * 0.6, around(gap, rect(-1.0, 1.0, 0.0, 0.14))),
    wall.paint(plaster * 0.85, [rect(-1.0, 1.0, ceiling_height - 0.14, ceiling_height)]),
  ]
}

// What's left of a rectangle once the doorway has been cut out of it.
fn around(gap: F64, area: Rect) -> List<Rect> {
  if gap == 0.0 { return [area] }
  pieces = [
    Rect { ..area, right: min(area.right, -gap) },
    Rect { ..area, left: max(area.left, gap) },
    Rect { ..area, bottom: door_height },
  ]

  pieces.filter(piece => piece.left < piece.right and piece.bottom < piece.top)
}

// A window on the city, and the moonlight that it lays on the floor.
pub fn window(wall: Wall, edit rng: Rng) -> List<Face> {
  glass = rect(-0.5, 0.5, 1.0, 2.45)
  towers = List.filled_by(
    5,
    i => rect(F64(i) * 0.2 - 0.5, F64(i) * 0.2 - 0.3, 1.0, 1.25 + 0.5 * rng.float()),
  )
  lit = towers.map(
    tower => rect(tower.left + 0.06, tower.left + 0.09, tower.top - 0.16, tower.top - 0.11)
  )
  stars = List.filled_by(7, _ => (rng.float() * 0.9 - 0.45, 1.8 + 0.6 * rng.float()))
  var faces: List<Face> = [
    wall.paint(plaster, [glass.inset(-0.08)]),
    wall.paint(hex(0x2f4a86), [glass]).glowing(),
    wall.paint(hex(0x111830), towers).glowing(),
    wall.paint(hex(0xe8c27a), lit).glowing(),
    wall.paint(hex(0xc9d8ff), stars.map(((x, y)) => rect(x, x + 0.012, y, y + 0.012))).glowing(),
    wall.paint(plaster * 0.7, [rect(-0.02, 0.02, 1.0, 2.45), rect(-0.5, 0.5, 1.88, 1.92)]),
  ]

  for (left, back, front) in [
    (-0.5, 0.55, 1.3), (0.03, 0.55, 1.3), (-0.5, 1.36, 1.85), (0.03, 1.36, 1.85),
  ] {
    faces.push(
      wall.shelf(hex(0x7fa3f0), rect(left, left + 0.47, 0.0, 0.0), back, front)
        .glowing(opacity: 0.16)
    )
  }

  faces
}
