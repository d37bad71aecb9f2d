// The lines of the plan, as SVG paths. The floors are drawn slanted, one above another.
import ../house/building { Building }
import ../house/grid { Direction }
import ../house/layout { Cell }
import ../house/space { Point }
import ../music/player { Player }
import ../play/chart { Chart }
import ../scene/shapes { Wall }

// The wide sheet has the lower two floors to the right of the upper two.
pub table Sheet | width: F64 | height: F64 {
  tall          | 330.0      | 620.0
  wide          | 660.0      | 312.0
}

// The north-west corner of each floor.
table corner(sheet: Sheet, floor: Int) -> Mark {
  _     | 3 => Mark { x: 66.0, y: 16.0 }
  _     | 2 => Mark { x: 66.0, y: 170.0 }
  :tall | 1 => Mark { x: 66.0, y: 324.0 }
  :tall | _ => Mark { x: 66.0, y: 478.0 }
  :wide | 1 => Mark { x: 396.0, y: 16.0 }
  :wide | _ => Mark { x: 396.0, y: 170.0 }
}

pub data Mark { x: F64, y: F64 }

pub fn Sheet.mark(self, point: Point, floor: Int) -> Mark {
  origin = corner(self, floor)
  Mark { x: origin.x + point.x * 11.6 - point.y * 2.8, y: origin.y + point.y * 7.2 }
}

pub fn Mark.text(self) -> Text { "{@x.to_fixed(1)} {@y.to_fixed(1)}" }

pub fn Sheet.mark_of(self, building: Building, cell: Size) -> Mark {
  @mark(building.center(cell), building.spot(cell).floor)
}

fn Sheet.line(self, points: [Point], floor: Int) -> Text {
  "M" + points.map(point => @mark(point, floor).text()).join("L")
}

pub fn Sheet.slab(self, floor: Int) -> Text {
  (x, y) = (F64(grid.columns) * space.cell_size, F64(grid.rows) * space.cell_size)
  @line([Point {}, Point { x }, Point { x, y }, Point { y }], floor) + "Z"
}

fn Sheet.square(self, cell: Cell) -> Text {
  (north, south) = (Wall.of(cell, :north), Wall.of(cell, :south))
  @line(
    [north.at(-1.0, 0.0), north.at(1.0, 0.0), south.at(-1.0, 0.0), south.at(1.0, 0.0)],
    cell.spot.floor,
  ) + "Z"
}

pub fn Sheet.halls(self, building: Building, cells: [Size]) -> Text {
  @squares(building, cells.filter(id => building.room_at(id).apartment is none))
}

pub fn Sheet.explored(self, building: Building, visited: Set<Size>) -> Text {
  @squares(building, Chart.explored(building, visited).cells)
}

fn Sheet.squares(self, building: Building, cells: [Size]) -> Text {
  cells.map(id => @square(building.layout.cells[id])).join("")
}

// A line beside one side of a cell, which reaches `half` meters each way from its middle.
fn Sheet.along(self, cell: Cell, side: Direction, half: F64, out: F64 = 0.0) -> Text {
  wall = Wall.of(cell, side).moved_out(out)
  @line([wall.at(-half, 0.0), wall.at(half, 0.0)], cell.spot.floor)
}

pub fn Sheet.walls(self, building: Building, cells: [Size]) -> Text {
  var path = ""
  for id in cells {
    for side in Direction.all {
      is_open = building.layout.exit(id, side) is some(exit) and exit.door is none
      if not is_open { path.add(@along(building.layout.cells[id], side, 1.0)) }
    }
  }

  path
}

pub fn Sheet.treads(self, building: Building, cells: [Size]) -> Text {
  flights = cells
    .map(id => building.layout.cells[id])
    .filter(cell => cell.ground is :lower_flight(_) | :upper_flight(_))

  // The flight that leads down from a floor is drawn on that floor too.
  heads = flights
    .filter(cell => cell.ground is :upper_flight(_))
    .map(cell => Cell { ..cell, spot: cell.spot.raised(1) })
  (flights + heads)
    .flat_map(cell => [0.25, 0.75, 1.25, 1.75].map(out => @along(cell, :north, 0.8, out: out)))
    .join("")
}

pub fn Sheet.route(self, building: Building, cells: [Size]) -> Text {
  "M" + cells.map(cell => @mark_of(building, cell).text()).join("L")
}

pub fn Sheet.door(self, building: Building, id: Size) -> Text {
  hung = building.doors[id]
  @along(building.layout.cells[hung.cell], hung.side, 0.5)
}

pub fn Sheet.middle_of_door(self, building: Building, id: Size) -> Mark {
  hung = building.doors[id]
  cell = building.layout.cells[hung.cell]
  @mark(space.threshold(cell, hung.side), cell.spot.floor)
}

// A player's mark, and the middle of the line that their name stands on.
pub data Pin { key player: Player, at: Mark, name: Mark }

// A mark and its name take up this much room at most.
const pin_width = 72.0
const pin_height = 27.0

// Each name goes above its mark, or below if that's where a neighbor's mark or name is.
pub fn Sheet.pins(self, building: Building, found: Set<Player>) -> List<Pin> {
  players = Player.all.filter(player => found.has(player))
  marks = players.map(player => @mark_of(building, building.seat(player)))
  List.filled_by(players.size, i => {
    at = marks[i]
    y = at.y + if marks.any(other => @crowds(other, at)) { 16.5 } else { -11.0 }
    Pin { player: players[i], at, name: Mark { x: @name_x(at), y } }
  })
}

// The name keeps inside the plan, even for a player at its edge.
fn Sheet.name_x(self, at: Mark) -> F64 { at.x.clamp(pin_width / 2.0, @width - pin_width / 2.0) }

// Whether one mark is just above the other, or just to its left.
fn Sheet.crowds(self, one: Mark, other: Mark) -> Bool {
  is_first = one.y < other.y or (one.y == other.y and one.x < other.x)
  is_first and other.y - one.y < pin_height and @name_x(one).is_near(@name_x(other), pin_width)
}
