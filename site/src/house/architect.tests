import ./grid { Direction, Spot }
import ./space

fn check_house(house: Building) {
  cells = house.layout.cells
  expect Set<Spot>.of(cells.map(cell => cell.spot)).size == cells.size
  expect cells.all(cell => cell.spot.is_indoors() and 0 <= cell.spot.floor < 4)

  expect Set.of(house.seats.filter_map(seat => house.room_at(seat).apartment)).size == 5
  expect Set.of(house.seats.map(seat => house.spot(seat).floor)).size == 4
  for seat in house.seats {
    expect Direction.all.all(side => house.layout.exit(seat, side)?.door is none)
  }

  for id, door in house.doors { expect house.layout.exit(door.cell, door.side)?.door == id }
}

test "every house on the street seats the band in five apartments, and no two cells overlap" {
  set_time_limit(120s)
  for number in 1..=999 { check_house(design(number)) }
}

test "a number always gives the same house, and its neighbor is different" {
  expect design(12) == design(12)
  expect design(12).layout != design(13).layout
}

// The layout's own rule would let an exit change floors with no stairs under it.
test "in every house, the floor is at the same height on both sides of each exit" {
  set_time_limit(120s)
  for number in 1..=999 {
    plan = design(number).layout
    for id, cell in plan.cells {
      for side in Direction.all {
        exit = plan.exit(id, side) else continue
        expect space.threshold(cell, side) == space.threshold(plan.cells[exit.to], side.opposite())
      }
    }
  }
}
