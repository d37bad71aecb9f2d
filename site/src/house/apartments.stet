// Fills the space beside a hall with apartments of one or two rooms.
import ./building { Room, RoomKind }
import ./draft { Draft }
import ./grid { Direction, Spot }

data Wall { cell: Size, side: Direction }

// Space for a room behind a wall, as someone in its doorway would measure it, in cells.
data Plot { wall: Wall, depth: Int, left: Int, right: Int }

// Each is a depth, and then how far the room reaches to the left and to the right of its door.
const shapes = [(2, 1, 0), (2, 0, 1), (2, 1, 1), (3, 1, 0), (3, 0, 1)]
const back_rooms: [RoomKind; 3] = [:kitchen, :bedroom, :study]

pub fn fill(edit draft: Draft, hall: Size) {
  var letter: u8 = 'A'
  while find_plot(edit draft, hall) is some(front_plot) {
    floor = draft.layout.cells[front_plot.wall.cell].spot.floor
    apartment = "{floor + 1}{Char(letter)}"
    letter += 1
    parlor = dig_room(edit draft, front_plot, Room { kind: :parlor, apartment })

    back_plot = find_plot(edit draft, parlor) else continue
    kind = back_rooms[draft.rng.below(back_rooms.size)]
    back = dig_room(edit draft, back_plot, Room { kind, apartment })
    if kind == :kitchen { add_back_door(edit draft, back, hall) }
  }
}

fn shuffled_walls(edit draft: Draft, room: Size) -> List<Wall> {
  var walls = draft.cells_of(room).flat_map(cell => Direction.all.map(side => Wall { cell, side }))
  walls.retain(wall => draft.layout.exit(wall.cell, wall.side) is none)
  draft.rng.shuffle(edit walls)
  walls
}

fn behind(draft: Draft, wall: Wall) -> Spot { draft.layout.cells[wall.cell].spot.toward(wall.side) }

fn find_plot(edit draft: Draft, beside: Size) -> Plot? {
  for wall in shuffled_walls(edit draft, beside) {
    plots = shapes.map(((depth, left, right)) => Plot { wall, depth, left, right })
    vacant = plots.filter(plot => is_vacant(draft, plot))
    if draft.rng.choice(vacant) is some(plot) { return plot }
  }

  none
}

fn is_vacant(draft: Draft, plot: Plot) -> Bool {
  inward = plot.wall.side
  for deep in 0..plot.depth {
    for across in -plot.left..=plot.right {
      spot = behind(draft, plot.wall).toward(inward, deep).toward(inward.right(), across)
      if not is_free(draft, spot) { return false }
    }
  }

  true
}

// The spots above the highest stairs have no cells, but are needed for headroom.
fn is_free(draft: Draft, spot: Spot) -> Bool {
  below = spot.raised(-1)
  spot.is_indoors()
    and not draft.layout.cells.any(
      cell => cell.spot == spot or (cell.ground != :level and cell.spot == below)
    )
}

fn dig_room(edit draft: Draft, plot: Plot, room: Room) -> Size {
  id = draft.add_room(room)
  inward = plot.wall.side
  var row_start = draft.dig_through_door(plot.wall.cell, inward, id)
  for _ in 0..plot.left { row_start = draft.extend(row_start, inward.left()) }

  for deep in 0..plot.depth {
    if deep > 0 { row_start = draft.extend(row_start, inward) }
    var at = row_start
    for _ in 0..plot.left + plot.right {
      at = draft.extend(at, inward.right())

      // This takes away the wall between this row and the one before.
      if deep > 0 { _ = draft.extend(at, inward.opposite()) }
    }
  }

  id
}

// A kitchen that touches the hall gets its own door onto it, which gives sound a second way round.
fn add_back_door(edit draft: Draft, kitchen: Size, hall: Size) {
  for wall in shuffled_walls(edit draft, kitchen) {
    beyond = draft.layout.cell_at(behind(draft, wall)) else continue
    if draft.layout.cells[beyond].room != hall { continue }
    draft.hang_door(wall.cell, wall.side, beyond)
    return
  }
}
