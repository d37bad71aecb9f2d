import math { pi }
import random
import ../house/architect
import ../house/building { HouseNumber }
import ../house/furniture
import ../house/samples
import ../neighbors/beds

const cottage = samples.cottage()

fn standing(cell: Size, facing: Direction) -> Walker {
  Walker { cell, feet: cottage.center(cell), heading: space.unit(facing).heading() }
}

fn after_walking(take walker: Walker, seconds: F64, open_doors: [Size] = []) -> Walker {
  walker.advance(cottage, Set.of(open_doors), Intent { forward: 1.0 }, seconds)
  walker
}

test "a wall or a closed door stops you, and an open door doesn't" {
  expect after_walking(standing(7, :south), 2.0).feet.y.is_near(5.7, 1e-9)
  expect after_walking(standing(7, :east), 2.0).feet.x.is_near(5.7, 1e-9)
  expect after_walking(standing(7, :east), 0.7, open_doors: [0]).cell == 8
}

test "you stop short of a player" {
  expect after_walking(standing(8, :east), 2.0).feet.x.is_near(9.0 - 1.05, 1e-9)
}

test "a flight of stairs takes you down half a story" {
  landed = after_walking(standing(0, :north), 2.0)
  expect landed.cell == 2 and landed.feet.z == 1.5
}

test "a door that's closed on you pushes you clear, and then holds" (side: Bool) {
  cell = if side { 7 } else { 8 }
  in_doorway = Walker {
    cell,
    feet: Point { x: 6.0, y: 5.0 },
    heading: if side { pi / 2.0 } else { -pi / 2.0 },
  }

  after = after_walking(in_doorway, 1.0)
  expect after.cell == cell and (after.feet.x - 6.0).abs().is_near(0.3, 1e-9)
}

test "you can reach a door beside you whichever way you face, but not one that's far off" {
  expect standing(7, :west).door_in_reach(cottage)?.door == 0
  expect standing(6, :east).door_in_reach(cottage) is none
  nearer = after_walking(standing(6, :east), 0.3)
  expect nearer.cell == 6 and nearer.door_in_reach(cottage)?.door == 0
  expect Walker { ..nearer, heading: 0.0 }.door_in_reach(cottage) is none
}

fn Walker.walk_a_frame(edit self, house: Building, open_doors: Set<Size>, frame_rate: Int) {
  @advance(house, open_doors, Intent { forward: 1.0 }, 1.0 / F64(frame_rate))
}

// Whether a second's walk in some direction gets them half a meter away.
fn Walker.can_walk_away(self, house: Building, open_doors: Set<Size>, frame_rate: Int) -> Bool {
  for turn in 0..16 {
    var leaving = Walker { ..self, heading: @heading + pi + F64(turn) * pi / 8.0 }
    for _ in 0..frame_rate {
      leaving.walk_a_frame(house, open_doors, frame_rate)
      if (leaving.feet - @feet).length() > 0.5 { return true }
    }
  }

  false
}

test "someone who squeezes in beside the pianist at 60 frames a second can get out at 120" {
  house = architect.design(258)
  var walker = Walker { cell: 219, feet: house.center(219), heading: 0.8 * pi }
  for _ in 0..120 { walker.walk_a_frame(house, Set(), 60) }
  expect walker.can_walk_away(house, Set(), 120)
}

// How far the listener's body is from the nearest wall, closed door, player or piece of furniture.
// It's worked out here from their sizes, and is negative for someone who is inside one.
fn Walker.room_to_spare(self, house: Building, open_doors: Set<Size>) -> F64 {
  var least = 1.0
  for cell in 0..house.layout.cells.size {
    if not house.share_room(cell, @cell) { continue }
    offset = (@feet - house.center(cell)).flat()
    if house.seats.has(cell) { least = min(least, offset.length() - 0.75) }

    if furniture.in_cell(house, cell) is some(it) {
      out = 1.0 - offset.dot(space.unit(it.side))
      past = offset.dot(space.unit(it.side.left())).abs() - (it.piece.width - it.piece.depth) / 2.0
      least = min(least, out.hypot(max(past, 0.0)) - it.piece.depth)
    }
  }

  for side in Direction.all {
    if house.layout.exit(@cell, side) is some(exit) and exit.is_clear(open_doors) { continue }
    least = min(least, 1.0 - (@feet - house.center(@cell)).dot(space.unit(side)))
  }

  least - 0.3
}

test "whoever blunders round a player or a bed, at any frame rates, has room to stand and to leave" (
  number: HouseNumber,
  seed: u16,
) {
  set_time_limit(2m)
  house = beds.made_up(architect.design(number))
  var rng = random.new(seed), open_doors = Set<Size>()
  for seat in house.seats.list() + house.beds {
    cell = house.doors.first_where(door => house.share_room(door.cell, seat))?.cell
      else panic("the room has no door")
    var walker = Walker { cell, feet: house.center(cell), heading: 0.0 }
    for _ in 0..4 {
      walker.heading = (house.center(seat) - walker.feet).heading() + 3.0 * (rng.float() - 0.5)
      frame_rate = rng.between(8, 90)
      for _ in 0..frame_rate {
        if rng.chance(0.1) and walker.door_in_reach(house) is some(it) {
          if open_doors.has(it.door) {
            open_doors.swap_remove(it.door)
          } else {
            open_doors.add(it.door)
          }
        }

        walker.walk_a_frame(house, open_doors, frame_rate)
        expect walker.room_to_spare(house, open_doors) > -0.001
      }

      expect walker.can_walk_away(house, open_doors, rng.between(8, 360))
    }
  }
}
