// A building that's small enough to work out answers for by hand.
//
//     Downstairs      Upstairs
//     3 2                              1 to 4 are the stairs.
//     4 1                              Door 0 is between 7 and 8.
//     5 6 7|8 9         0 10 11 12     All five players are in 9, which is under 12.
import ./building { Building, Door, Room }
import ./grid { Spot }
import ./layout { Cell, Ground, Layout }

fn cell(floor: Int, x: Int, y: Int, room: Size, ground: Ground = :level) -> Cell {
  Cell { spot: Spot { floor, x, y }, room, ground }
}

pub fn cottage() -> Building {
  var plan = Layout(cell(1, 1, 2, 0))
  _ = plan.dig(0, :north, cell(0, 1, 1, 1, ground: :upper_flight(:south)))
  _ = plan.dig(1, :north, cell(0, 1, 0, 1, ground: :half_landing))
  _ = plan.dig(2, :west, cell(0, 0, 0, 1, ground: :half_landing))
  _ = plan.dig(3, :south, cell(0, 0, 1, 1, ground: :lower_flight(:north)))
  _ = plan.dig(4, :south, cell(0, 0, 2, 2))
  _ = plan.dig(5, :east, cell(0, 1, 2, 2))
  _ = plan.dig(6, :east, cell(0, 2, 2, 2))
  _ = plan.dig(7, :east, cell(0, 3, 2, 3), door: 0)
  _ = plan.dig(8, :east, cell(0, 4, 2, 3))
  _ = plan.dig(0, :east, cell(1, 2, 2, 0))
  _ = plan.dig(10, :east, cell(1, 3, 2, 0))
  _ = plan.dig(11, :east, cell(1, 4, 2, 0))
  Building {
    number: 1,
    layout: plan,
    rooms: [
      Room { kind: :hall },
      Room { kind: :stairwell },
      Room { kind: :hall },
      Room { kind: :parlor, apartment: "1A" },
    ],
    doors: [Door { cell: 8, side: :west }],
    seats: [9; 5],
  }
}
