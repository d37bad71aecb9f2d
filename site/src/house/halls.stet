// Lays out the shared parts of a building: two stairwells, and a winding hall between them on each
// floor.
import random
import ./building { Room }
import ./draft { Draft }
import ./grid { Direction, Spot }
import ./layout { Cell, Ground, Layout }

// The rows that the halls run along, which leave two cells for rooms and stairs on the outside.
const north_row = 2
const south_row = grid.rows - 3

// Works down from the top floor, since that's where the listener starts.
pub fn lay_out(take rng: random.Rng) -> Draft {
  var north_stairs = rng.between(2, 3), south_stairs = rng.between(7, 8)
  if rng.chance(0.5) { swap(edit north_stairs, edit south_stairs) }
  top = Spot { floor: grid.floor_count - 1, x: north_stairs, y: north_row }
  var draft = Draft {
    layout: Layout(Cell { spot: top, room: 0 }),
    rooms: [Room { kind: :hall }],
    rng,
  }

  var north: Size = layout.start
  var south = dig_hall(edit draft, north, south_stairs)
  for _ in 1..grid.floor_count {
    foot = dig_stairs_down(edit draft, north, :north)
    hall = Cell {
      spot: draft.layout.cells[foot].spot.toward(:south),
      room: draft.add_room(Room { kind: :hall }),
    }

    landing = draft.layout.dig(foot, :south, hall)
    north = draft.extend(landing, :east)

    south_foot = dig_stairs_down(edit draft, south, :south)
    south = dig_hall(edit draft, north, south_stairs)
    south_landing = draft.extend(south, :east)
    draft.layout.join(south_foot, :north, south_landing)
  }

  draft
}

// Digs from the head of the north stairs to the head of the south stairs, and returns that cell.
fn dig_hall(edit draft: Draft, north: Size, south_stairs: Int) -> Size {
  first_turn = draft.rng.between(3, 7)
  second_turn = (first_turn + draft.rng.between(-2, 2)).clamp(3, 7)

  var at = dig_to_column(edit draft, north, first_turn)
  at = draft.dig_through_door(at, :south, draft.layout.cells[at].room)
  at = draft.extend(at, :south)
  at = dig_to_column(edit draft, at, second_turn)
  while draft.layout.cells[at].spot.y < south_row { at = draft.extend(at, :south) }
  south = dig_to_column(edit draft, at, south_stairs)

  dig_landing(edit draft, north)
  dig_landing(edit draft, south)
  south
}

// Widens the hall on both sides of the stairs, and carries it on to a window at the nearer end.
fn dig_landing(edit draft: Draft, head: Size) {
  _ = draft.extend(head, :east)
  _ = draft.extend(head, :west)
  is_in_west = draft.layout.cells[head].spot.x < grid.columns / 2
  _ = dig_to_column(edit draft, head, if is_in_west { 0 } else { grid.columns - 1 })
}

fn dig_to_column(edit draft: Draft, from: Size, column: Int) -> Size {
  steps = column - draft.layout.cells[from].spot.x
  var at = from
  for _ in 0..steps.abs() {
    at = draft.extend(at, if steps > 0 { :east } else { :west })
  }

  at
}

// Digs a flight down, a half landing that turns left, and a flight that comes back. It returns that
// last flight, whose foot is still walled off.
fn dig_stairs_down(edit draft: Draft, head: Size, inward: Direction) -> Size {
  room = draft.add_room(Room { kind: :stairwell })
  steps: [(Direction, Ground); 4] = [
    (inward, :upper_flight(inward.opposite())),
    (inward, :half_landing),
    (inward.left(), :half_landing),
    (inward.opposite(), :lower_flight(inward)),
  ]

  var at = head, spot = draft.layout.cells[head].spot.raised(-1)
  for (side, ground) in steps {
    spot = spot.toward(side)
    at = draft.layout.dig(at, side, Cell { spot, room, ground })
  }

  at
}
