// What reaches the listener: how loud each band of each player is, and where it seems to come from.
import ../house/building { Building }
import ../house/space { Point }
import ../music/player { Player }
import ./routes { Route }
import ./transmission { Band, Fabric, Passage }

// The route that each player's sound takes to the listener, in one band.
pub fn best_routes(
  building: Building,
  fabric: Fabric,
  open_doors: Set<Size>,
  band: Band,
  listener: Size,
) -> List<Route?> {
  claim result.size == 5 and every player: Player {
    fabric.network(open_doors, band).is_best(result[Int(player)], building.seat(player), listener)
  }

  fabric.network(open_doors, band).best_routes(building.seats, listener)
}

// The most telling thing that a sound passes on its way.
pub table Way  | words: Str {
  floor        | "through the floor"
  ceiling      | "through the ceiling"
  wall         | "through a wall"
  stairs_below | "up the stairs from below"
  stairs_above | "down the stairs from above"
  shut_door    | "through a closed door"
  open_door    | "through an open door"
  direct       | "in this room"
}

// One band of one player. `cells` runs from the player's to the listener's.
pub data Arrival { player: Player, band: Band, loss: Int, cells: List<Size>, way: Way }

pub fn listen(
  building: Building,
  fabric: Fabric,
  open_doors: Set<Size>,
  listener: Size,
) -> List<Arrival> {
  var arrivals = List<Arrival>()
  for band in Band.all {
    found = best_routes(building, fabric, open_doors, band, listener)
    for player in Player.all {
      route = found[Int(player)] else panic("sound can go wherever a person can")
      passages = route.steps.map(step => fabric.passages[step])
      cells = [building.seat(player)] + passages.map(passage => passage.to)
      arrivals.push(Arrival {
        player,
        band,
        loss: route.loss,
        cells,
        way: way_of(building, passages, open_doors),
      })
    }
  }

  arrivals
}

fn way_of(building: Building, passages: [Passage], open_doors: Set<Size>) -> Way {
  rise = passages.sum(passage => building.center(passage.to).z - building.center(passage.from).z)
  if passages.any(passage => passage.barrier == :floor) {
    return if rise > 0.0 { :floor } else { :ceiling }
  }

  if passages.any(passage => passage.barrier == :wall) { return :wall }
  if rise != 0.0 {
    return if rise > 0.0 { :stairs_below } else { :stairs_above }
  }

  if passages.any(passage => passage.is_shut(open_doors)) { return :shut_door }
  if passages.any(passage => passage.barrier is :door(_)) { :open_door } else { :direct }
}

// How much of the sound's amplitude is left.
pub fn Arrival.gain(self) -> F64 { 10.0.pow(-F64(@loss) / 200.0) }

// The heading that the sound seems to come from. Its route is pulled tight like a string, through
// the middle of each wall or opening that it crosses, and the last stretch gives the direction.
pub fn Arrival.heading(self, building: Building, ear: Point) -> F64 {
  var origin = building.center(@cells[0]).flat()
  if @way != :direct {
    for i in 1..@cells.size {
      (far, near) = (building.center(@cells[i - 1]).flat(), building.center(@cells[i]).flat())
      if far != near { origin = pulled_through(far, near, origin, ear.flat()) }
    }
  }

  (origin - ear).heading()
}

// Sound passes within this many meters of the middle of an opening, so someone who walks toward it
// clears the door frame.
const half_gap = 0.35

// Where a sound from `origin` seems to be, once it has to pass between these two cells.
fn pulled_through(far: Point, near: Point, origin: Point, ear: Point) -> Point {
  outward = (far - near) / space.cell_size
  sideways = outward.to_right()
  middle = (far + near) / 2.0
  (beyond, before) = ((origin - middle).dot(outward), (middle - ear).dot(outward))

  is_straight = beyond > 0.0 and before >= 0.0
  crossing = if is_straight { ear + (origin - ear) * (before / (before + beyond)) } else { origin }
  offset = (crossing - middle).dot(sideways)
  if is_straight and offset.abs() <= half_gap { return origin }

  // It stays a little past the opening, so that it's still ahead of someone who is standing in it.
  middle + sideways * offset.clamp(-half_gap, half_gap) + outward * 0.2
}
