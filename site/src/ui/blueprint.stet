// The lines of the plan, as SVG paths. The floors are drawn slanted, one above another.
import ../house/building { Building }
import ../house/grid { Direction }
import ../house/layout { Cell }
import ../house/space { Point }
import ../music/player { Player }
import ../scene/shapes { Wall }

pub const width = 330.0
pub const height = 620.0

pub data Mark { x: F64, y: F64 }

pub fn mark(point: Point, floor: Int) -> Mark {
  Mark { x: 66.0 + point.x * 11.6 - point.y * 2.8, y: 478.0 + point.y * 7.2 - F64(floor) * 154.0 }
}

pub fn Mark.text(self) -> Text { "{@x.to_fixed(1)} {@y.to_fixed(1)}" }

pub fn mark_of(building: Building, cell: Size) -> Mark {
  mark(building.center(cell), building.spot(cell).floor)
}

fn line(points: [Point], floor: Int) -> Text {
  "M" + points.map(point => mark(point, floor).text()).join("L")
}

pub fn slab(floor: Int) -> Text {
  (x, y) = (F64(grid.columns) * space.cell_size, F64(grid.rows) * space.cell_size)
  line([Point {}, Point { x }, Point { x, y }, Point { y }], floor) + "Z"
}

fn square(cell: Cell) -> Text {
  (north, south) = (Wall.of(cell, :north), Wall.of(cell, :south))
  line(
    [north.at(-1.0, 0.0), north.at(1.0, 0.0), south.at(-1.0, 0.0), south.at(1.0, 0.0)],
    cell.spot.floor,
  ) + "Z"
}

pub fn halls(building: Building) -> Text {
  building.layout.cells
    .filter(cell => building.rooms[cell.room].apartment is none)
    .map(square)
    .join("")
}

// A room is lit as a whole once it's been entered, and a hall only where it's been walked.
pub fn explored(building: Building, visited: Set<Size>) -> Text {
  var path = ""
  for id, cell in building.layout.cells {
    is_private = building.room_at(id).apartment is not none
    if visited.has(id) or (is_private and visited.any(other => building.share_room(id, other))) {
      path.add(square(cell))
    }
  }

  path
}

// A line beside one side of a cell, which reaches `half` meters each way from its middle.
fn along(cell: Cell, side: Direction, half: F64, out: F64 = 0.0) -> Text {
  wall = Wall.of(cell, side).moved_out(out)
  line([wall.at(-half, 0.0), wall.at(half, 0.0)], cell.spot.floor)
}

pub fn walls(building: Building) -> Text {
  var path = ""
  for id, cell in building.layout.cells {
    for side in Direction.all {
      is_open = building.layout.exit(id, side) is some(exit) and exit.door is none
      if not is_open { path.add(along(cell, side, 1.0)) }
    }
  }

  path
}

pub fn treads(building: Building) -> Text {
  flights = building.layout.cells.filter(cell => cell.ground is :lower_flight(_) | :upper_flight(_))

  // The flight that leads down from a floor is drawn on that floor too.
  heads = flights
    .filter(cell => cell.ground is :upper_flight(_))
    .map(cell => Cell { ..cell, spot: cell.spot.raised(1) })
  (flights + heads)
    .flat_map(cell => [0.25, 0.75, 1.25, 1.75].map(out => along(cell, :north, 0.8, out: out)))
    .join("")
}

pub fn route(building: Building, cells: [Size]) -> Text {
  "M" + cells.map(cell => mark_of(building, cell).text()).join("L")
}

pub fn door(building: Building, id: Size) -> Text {
  hung = building.doors[id]
  along(building.layout.cells[hung.cell], hung.side, 0.5)
}

// A player's mark, and the middle of the line that their name stands on.
pub data Pin { key player: Player, at: Mark, name: Mark }

const name_width = 72.0

pub fn pins(building: Building, found: Set<Player>) -> List<Pin> {
  Player.all.filter(player => found.has(player)).map(player => {
    at = mark_of(building, building.seat(player))

    // The name keeps inside the plan, even for a player at its edge.
    x = at.x.clamp(name_width / 2.0, width - name_width / 2.0)
    Pin { player, at, name: Mark { x, y: at.y - 11.0 } }
  })
}
