// What reaches the listener: how loud each band of each voice is, and where it seems to come from.
import ../house/building { Building }
import ../house/space { Point }
import ./routes { Route }
import ./transmission { Band, Fabric, Passage }
import ./voice { Voice }

// The most telling thing that a sound passes on its way.
pub table Way  | words: Str {
  floor        | "through the floor"
  ceiling      | "through the ceiling"
  wall         | "through a wall"
  stairs_below | "up the stairs from below"
  stairs_above | "down the stairs from above"
  shut_door    | "through a closed door"
  open_door    | "through an open door"
  direct       | "in this room"
}

// Whether these words are true of a route. A floor tells most, and then a wall, stairs and a door.
pub spec fn Way.describes(
  self,
  passages: [Passage],
  building: Building,
  open_doors: Set<Size>,
) -> Bool {
  is_on_foot = every it in passages { it.barrier is :air | :door(_) }
  is_level = is_on_foot and every it in passages { rise(building, it) == 0 }
  match self {
    :floor | :ceiling => any last in 0..passages.size {
      passages[last].barrier == :floor
        and (self == :floor) == (rise(building, passages[last]) > 0)
        and every later in last + 1..passages.size { passages[later].barrier != :floor }
    }
    :wall => (any it in passages { it.barrier == :wall })
      and every it in passages { it.barrier != :floor }
    :stairs_below | :stairs_above => is_on_foot and any last in 0..passages.size {
      rise(building, passages[last]) != 0
        and (self == :stairs_below) == (rise(building, passages[last]) > 0)
        and every later in last + 1..passages.size { rise(building, passages[later]) == 0 }
    }
    :shut_door => is_level and any it in passages { it.is_shut(open_doors) }
    :open_door => is_level
      and (any it in passages { it.barrier is :door(_) })
      and every it in passages { not it.is_shut(open_doors) }
    :direct => is_level and every it in passages { it.barrier == :air }
  }
}

// One band of one voice. `cells` runs from where it's made to the listener.
pub data Arrival { voice: Voice, band: Band, loss: Int, cells: List<Size>, way: Way }

// Whether this arrival has the loss, the cells and the words of that route.
pub spec fn Arrival.follows(
  self,
  route: Route,
  building: Building,
  fabric: Fabric,
  open_doors: Set<Size>,
) -> Bool {
  if any step in route.steps { step >= fabric.passages.size } { return false }
  passages = route.steps.map(step => fabric.passages[step])
  @loss == route.loss
    and @cells == [@voice.cell_in(building)] + passages.map(passage => passage.to)
    and @way.describes(passages, building, open_doors)
}

// Whether it came by a route from its voice to the listener, and no other loses less in its band.
pub spec fn Arrival.is_best(
  self,
  building: Building,
  fabric: Fabric,
  open_doors: Set<Size>,
  listener: Size,
) -> Bool {
  any route: Route {
    fabric.network(open_doors, @band).is_best(route, @voice.cell_in(building), listener)
      and @follows(route, building, fabric, open_doors)
  }
}

pub fn listen(
  building: Building,
  fabric: Fabric,
  open_doors: Set<Size>,
  listener: Size,
) -> List<Arrival> {
  // Each band of each voice arrives just once, and by the route that weakens it least.
  spec voices = Voice.all_in(building)
  claim result.size == 3 * voices.size
  claim every band: Band {
    every i in 0..voices.size {
      result[Int(band) * voices.size + i].band == band
        and result[Int(band) * voices.size + i].voice == voices[i]
    }
  }

  claim every arrival in result { arrival.is_best(building, fabric, open_doors, listener) }

  listen_for(building, fabric, open_doors, listener, :low)
    + listen_for(building, fabric, open_doors, listener, :middle)
    + listen_for(building, fabric, open_doors, listener, :high)
}

fn listen_for(
  building: Building,
  fabric: Fabric,
  open_doors: Set<Size>,
  listener: Size,
  band: Band,
) -> List<Arrival> {
  claim result.size == Voice.all_in(building).size
  claim every i in 0..result.size {
    result[i].band == band and result[i].voice == Voice.all_in(building)[i]
  }

  claim every arrival in result { arrival.is_best(building, fabric, open_doors, listener) }

  voices = Voice.all_in(building)
  cells = voices.map(voice => voice.cell_in(building))
  found = fabric.network(open_doors, band).best_routes(cells, listener)
  var arrivals = List<Arrival>()
  for i, voice in voices {
    route = found[i] else panic("sound can go wherever a person can")
    arrivals.push(arrive(building, fabric, open_doors, voice, band, route))
  }

  arrivals
}

// If some doors are closed and none is opened, each arrival loses at least what it did.
pub proof fn closing_doors_makes_no_arrival_louder(
  building: Building,
  fabric: Fabric,
  listener: Size,
  open_before: Set<Size>,
  open_after: Set<Size>,
  before: Arrival,
  after: Arrival,
) {
  require every door in open_after { open_before.has(door) }
  require listen(building, fabric, open_before, listener).has(before)
  require listen(building, fabric, open_after, listener).has(after)
  require before.voice == after.voice and before.band == after.band
  claim before.loss <= after.loss

  (band, source) = (before.band, before.voice.cell_in(building))
  prove every old_route: Route {
    every new_route: Route {
      if fabric.network(open_before, band).is_best(old_route, source, listener)
          and fabric.network(open_after, band).is_best(new_route, source, listener) {
        old_route.loss <= new_route.loss
      }
    }
  } by {
    transmission.closing_doors_is_never_louder(
      fabric, band, source, listener, open_before, open_after, old_route, new_route,
    )
  }
}

fn arrive(
  building: Building,
  fabric: Fabric,
  open_doors: Set<Size>,
  voice: Voice,
  band: Band,
  route: Route,
) -> Arrival {
  claim result.voice == voice
    and result.band == band
    and result.follows(route, building, fabric, open_doors)

  passages = route.steps.map(step => fabric.passages[step])
  cells = [voice.cell_in(building)] + passages.map(passage => passage.to)
  Arrival { voice, band, loss: route.loss, cells, way: way_of(building, passages, open_doors) }
}

// A route may go both down and up, and it's the last floor or flight that the listener hears.
fn way_of(building: Building, passages: [Passage], open_doors: Set<Size>) -> Way {
  claim result.describes(passages, building, open_doors)

  if passages.last_where(passage => passage.barrier == :floor) is some(crossing) {
    return if rise(building, crossing) > 0 { :floor } else { :ceiling }
  }

  if passages.any(passage => passage.barrier == :wall) { return :wall }
  if passages.last_where(passage => rise(building, passage) != 0) is some(flight) {
    return if rise(building, flight) > 0 { :stairs_below } else { :stairs_above }
  }

  if passages.any(passage => passage.is_shut(open_doors)) { return :shut_door }
  if passages.any(passage => passage.barrier is :door(_)) { :open_door } else { :direct }
}

fn rise(building: Building, passage: Passage) -> Int {
  building.layout.cells[passage.to].height() - building.layout.cells[passage.from].height()
}

// How much of the sound's amplitude is left.
pub fn Arrival.gain(self) -> F64 { 10.0.pow(-F64(@loss) / 200.0) }

// The heading that the sound seems to come from. Its route is pulled tight like a string, through
// the middle of each wall or opening that it crosses, and the last stretch gives the direction.
pub fn Arrival.heading(self, building: Building, ear: Point) -> F64 {
  var origin = building.center(@cells[0]).flat()
  if @way != :direct {
    for i in 1..@cells.size {
      (far, near) = (building.center(@cells[i - 1]).flat(), building.center(@cells[i]).flat())
      if far != near { origin = pulled_through(far, near, origin, ear.flat()) }
    }
  }

  (origin - ear).heading()
}

// Sound passes within this many meters of the middle of an opening, so someone who walks toward it
// clears the door frame.
const half_gap = 0.35

// Where a sound from `origin` seems to be, once it has to pass between these two cells.
fn pulled_through(far: Point, near: Point, origin: Point, ear: Point) -> Point {
  outward = (far - near) / space.cell_size
  sideways = outward.to_right()
  middle = (far + near) / 2.0
  (beyond, before) = ((origin - middle).dot(outward), (middle - ear).dot(outward))

  is_straight = beyond > 0.0 and before >= 0.0
  crossing = if is_straight { ear + (origin - ear) * (before / (before + beyond)) } else { origin }
  offset = (crossing - middle).dot(sideways)
  if is_straight and offset.abs() <= half_gap { return origin }

  // It stays a little past the opening, so that it's still ahead of someone who is standing in it.
  middle + sideways * offset.clamp(-half_gap, half_gap) + outward * 0.2
}
