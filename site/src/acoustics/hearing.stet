// What reaches the listener: how loud each band of each player is, and where it seems to come from.
import ../house/building { Building }
import ../house/space { Point }
import ../music/player { Player }
import ./routes { Route }
import ./transmission { Band, Fabric, Passage }

// The route that each player's sound takes to the listener, in one band.
pub fn best_routes(
  building: Building,
  fabric: Fabric,
  open_doors: Set<Size>,
  band: Band,
  listener: Size,
) -> List<Route?> {
  claim result.size == 5 and every player: Player {
    fabric.network(open_doors, band).is_best(result[Int(player)], building.seat(player), listener)
  }

  fabric.network(open_doors, band).best_routes(building.seats, listener)
}

// The most telling thing that a sound passes on its way.
pub table Way  | words: Str {
  floor        | "through the floor"
  ceiling      | "through the ceiling"
  wall         | "through a wall"
  stairs_below | "up the stairs from below"
  stairs_above | "down the stairs from above"
  shut_door    | "through a closed door"
  open_door    | "through an open door"
  direct       | "in this room"
}

// Whether these words are true of a route. A floor tells most, and then a wall, stairs and a door.
pub spec fn Way.describes(
  self,
  passages: [Passage],
  building: Building,
  open_doors: Set<Size>,
) -> Bool {
  is_on_foot = every it in passages { it.barrier is :air | :door(_) }
  is_level = is_on_foot and every it in passages { rise(building, it) == 0 }
  match self {
    :floor | :ceiling => any last in 0..passages.size {
      passages[last].barrier == :floor
        and (self == :floor) == (rise(building, passages[last]) > 0)
        and every later in last + 1..passages.size { passages[later].barrier != :floor }
    }
    :wall => (any it in passages { it.barrier == :wall })
      and every it in passages { it.barrier != :floor }
    :stairs_below | :stairs_above => is_on_foot and any last in 0..passages.size {
      rise(building, passages[last]) != 0
        and (self == :stairs_below) == (rise(building, passages[last]) > 0)
        and every later in last + 1..passages.size { rise(building, passages[later]) == 0 }
    }
    :shut_door => is_level and any it in passages { it.is_shut(open_doors) }
    :open_door => is_level
      and (any it in passages { it.barrier is :door(_) })
      and every it in passages { not it.is_shut(open_doors) }
    :direct => is_level and every it in passages { it.barrier == :air }
  }
}

// One band of one player. `cells` runs from the player's to the listener's.
pub data Arrival { player: Player, band: Band, loss: Int, cells: List<Size>, way: Way }

// Whether this arrival has the loss, the cells and the words of that route.
pub spec fn Arrival.follows(
  self,
  route: Route,
  building: Building,
  fabric: Fabric,
  open_doors: Set<Size>,
) -> Bool {
  if any step in route.steps { step >= fabric.passages.size } { return false }
  passages = route.steps.map(step => fabric.passages[step])
  @loss == route.loss
    and @cells == [building.seat(@player)] + passages.map(passage => passage.to)
    and @way.describes(passages, building, open_doors)
}

// Whether it came by a route from its player to the listener, and no other loses less in its band.
pub spec fn Arrival.is_best(
  self,
  building: Building,
  fabric: Fabric,
  open_doors: Set<Size>,
  listener: Size,
) -> Bool {
  any route: Route {
    fabric.network(open_doors, @band).is_best(route, building.seat(@player), listener)
      and @follows(route, building, fabric, open_doors)
  }
}

pub fn listen(
  building: Building,
  fabric: Fabric,
  open_doors: Set<Size>,
  listener: Size,
) -> List<Arrival> {
  // Each band of each player arrives just once, and by the route that weakens it least.
  claim result.size == 15
  claim every i in 0..15 { Int(result[i].band) * 5 + Int(result[i].player) == i }
  claim every arrival in result { arrival.is_best(building, fabric, open_doors, listener) }

  var arrivals = List<Arrival>()
  for band in Band.all {
    found = best_routes(building, fabric, open_doors, band, listener)
    for player in Player.all {
      route = found[Int(player)] else panic("sound can go wherever a person can")
      arrivals.push(arrive(building, fabric, open_doors, player, band, route))
    }
  }

  arrivals
}

// If some doors are closed and none is opened, each of the fifteen loses at least what it did.
pub proof fn closing_doors_makes_no_arrival_louder(
  building: Building,
  fabric: Fabric,
  listener: Size,
  open_before: Set<Size>,
  open_after: Set<Size>,
  before: Arrival,
  after: Arrival,
) {
  require every door in open_after { open_before.has(door) }
  require listen(building, fabric, open_before, listener).has(before)
  require listen(building, fabric, open_after, listener).has(after)
  require before.player == after.player and before.band == after.band
  claim before.loss <= after.loss

  (band, seat) = (before.band, building.seat(before.player))
  prove every old_route: Route {
    every new_route: Route {
      if fabric.network(open_before, band).is_best(old_route, seat, listener)
          and fabric.network(open_after, band).is_best(new_route, seat, listener) {
        old_route.loss <= new_route.loss
      }
    }
  } by {
    transmission.closing_doors_is_never_louder(
      fabric, band, seat, listener, open_before, open_after, old_route, new_route,
    )
  }
}

fn arrive(
  building: Building,
  fabric: Fabric,
  open_doors: Set<Size>,
  player: Player,
  band: Band,
  route: Route,
) -> Arrival {
  claim result.player == player
    and result.band == band
    and result.follows(route, building, fabric, open_doors)

  passages = route.steps.map(step => fabric.passages[step])
  cells = [building.seat(player)] + passages.map(passage => passage.to)
  Arrival { player, band, loss: route.loss, cells, way: way_of(building, passages, open_doors) }
}

// A route may go both down and up, and it's the last floor or flight that the listener hears.
fn way_of(building: Building, passages: [Passage], open_doors: Set<Size>) -> Way {
  claim result.describes(passages, building, open_doors)

  if passages.last_where(passage => passage.barrier == :floor) is some(crossing) {
    return if rise(building, crossing) > 0 { :floor } else { :ceiling }
  }

  if passages.any(passage => passage.barrier == :wall) { return :wall }
  if passages.last_where(passage => rise(building, passage) != 0) is some(flight) {
    return if rise(building, flight) > 0 { :stairs_below } else { :stairs_above }
  }

  if passages.any(passage => passage.is_shut(open_doors)) { return :shut_door }
  if passages.any(passage => passage.barrier is :door(_)) { :open_door } else { :direct }
}

fn rise(building: Building, passage: Passage) -> Int {
  building.layout.cells[passage.to].height() - building.layout.cells[passage.from].height()
}

// How much of the sound's amplitude is left.
pub fn Arrival.gain(self) -> F64 { 10.0.pow(-F64(@loss) / 200.0) }

// The heading that the sound seems to come from. Its route is pulled tight like a string, through
// the middle of each wall or opening that it crosses, and the last stretch gives the direction.
pub fn Arrival.heading(self, building: Building, ear: Point) -> F64 {
  var origin = building.center(@cells[0]).flat()
  if @way != :direct {
    for i in 1..@cells.size {
      (far, near) = (building.center(@cells[i - 1]).flat(), building.center(@cells[i]).flat())
      if far != near { origin = pulled_through(far, near, origin, ear.flat()) }
    }
  }

  (origin - ear).heading()
}

// Sound passes within this many meters of the middle of an opening, so someone who walks toward it
// clears the door frame.
const half_gap = 0.35

// Where a sound from `origin` seems to be, once it has to pass between these two cells.
fn pulled_through(far: Point, near: Point, origin: Point, ear: Point) -> Point {
  outward = (far - near) / space.cell_size
  sideways = outward.to_right()
  middle = (far + near) / 2.0
  (beyond, before) = ((origin - middle).dot(outward), (middle - ear).dot(outward))

  is_straight = beyond > 0.0 and before >= 0.0
  crossing = if is_straight { ear + (origin - ear) * (before / (before + beyond)) } else { origin }
  offset = (crossing - middle).dot(sideways)
  if is_straight and offset.abs() <= half_gap { return origin }

  // It stays a little past the opening, so that it's still ahead of someone who is standing in it.
  middle + sideways * offset.clamp(-half_gap, half_gap) + outward * 0.2
}
