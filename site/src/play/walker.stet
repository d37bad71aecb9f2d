// The listener's body, and how it moves through the building.
import ../house/building { Building }
import ../house/grid { Direction }
import ../house/layout { Exit }
import ../house/space { Point }
import ./obstacles

// In meters and radians a second.
const walking_speed = 2.6
const turning_speed = 2.2

// A move is made in strides of at most this many seconds, so that none can jump over a wall.
const longest_stride = 0.03

// `tilt` is the slope of the listener's gaze, which follows the stairs up and down.
pub data Walker { cell: Size, feet: Point, heading: F64, tilt: F64 = 0.0 }

// What the listener is trying to do. Each part runs from -1 to 1, and right is positive.
pub data Intent { forward: F64 = 0.0, sideways: F64 = 0.0, turn: F64 = 0.0 }
pub Intent is vector

pub fn Intent.is_walking(self) -> Bool { @forward != 0.0 or @sideways != 0.0 }

// The listener starts at the head of the stairs, facing the middle of the building.
pub fn Walker.new(building: Building) -> Walker {
  is_in_west = building.spot(layout.start).x < grid.columns / 2
  facing = if is_in_west { Direction.east } else { Direction.west }
  Walker {
    cell: layout.start,
    feet: building.center(layout.start),
    heading: space.unit(facing).heading(),
  }
}

pub fn Walker.turn(edit self, angle: F64) { @heading = space.wrapped(@heading + angle) }

pub fn Walker.advance(
  edit self,
  building: Building,
  open_doors: Set<Size>,
  intent: Intent,
  seconds: F64,
) {
  @turn(intent.turn * turning_speed * seconds)
  wish = space.ahead(@heading) * intent.forward + space.ahead(@heading).to_right() * intent.sideways
  velocity = wish * (walking_speed / max(wish.length(), 1.0))

  strides = (seconds / longest_stride).ceil().to_int_clamped(1, 100)
  for _ in 0..strides {
    goal = @feet + velocity * (seconds / F64(strides))
    footing = obstacles.clear_of(building, open_doors, @cell, goal) else break
    @move_to(building, open_doors, footing)
  }

  @tilt += (@slope_ahead(building) - @tilt) * min(seconds * 5.0, 1.0)
}

fn Walker.slope_ahead(self, building: Building) -> F64 {
  gaze = space.ahead(@heading)
  Direction.all.sum(side => {
    exit = building.layout.exit(@cell, side) else return 0.0
    rise = building.center(exit.to).z - @feet.z
    (rise * 0.6).clamp(-0.5, 0.3) * max(gaze.dot(space.unit(side)), 0.0).powi(2)
  })
}

fn Walker.move_to(edit self, building: Building, open_doors: Set<Size>, goal: Point) {
  // Whatever the arithmetic does, nobody gets through a wall or a closed door.
  claim @cell == old @cell or any side: Direction {
    building.layout.exit(old @cell, side) is some(exit)
      and exit.to == @cell
      and if exit.door is some(door) { open_doors.has(door) }
  }

  offset = goal - building.center(@cell)
  crossed = Direction.all.first_where(side => offset.dot(space.unit(side)) > space.cell_size / 2.0)
  if crossed is some(side) {
    exit = building.layout.exit(@cell, side) else return
    if not exit.is_clear(open_doors) { return }
    @cell = exit.to
  }

  @feet = space.on_floor(building.layout.cells[@cell], goal)
}

const arms_reach = 2.4

// `bearing` is in radians to the right of where the listener is facing.
pub data NearbyDoor { door: Size, bearing: F64, distance: F64 }

// The door that the listener would open or close, which is whichever one nearby they face best.
pub fn Walker.door_in_reach(self, building: Building) -> NearbyDoor? {
  var nearby = List<NearbyDoor>()
  for cell in building.layout.surroundings(@cell, Set()) {
    for side in Direction.all {
      door = building.layout.exit(cell, side)?.door else continue
      offset = (space.threshold(building.layout.cells[cell], side) - @feet).flat()
      (bearing, distance) = (space.wrapped(offset.heading() - @heading), offset.length())

      // A door in the listener's own cell can be pulled shut behind them without turning round.
      if cell == @cell or (distance <= arms_reach and bearing.cos() > 0.7) {
        nearby.push(NearbyDoor { door, bearing, distance })
      }
    }
  }

  nearby.max_by(it => it.bearing.cos() - 0.3 * it.distance)
}
