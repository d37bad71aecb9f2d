// Searches every house by ear, past its furniture and its doors.
import random
import ../acoustics/hearing
import ../acoustics/survey
import ../acoustics/transmission { Fabric }
import ../house/architect
import ../house/building { Building, HouseNumber }
import ../music/player { Player }
import ../neighbors/disturbance
import ../neighbors/slumber { Sleep }
import ./bookmark { Bookmark, Stance }
import ./notebook { Notebook }
import ./walker { Intent, Walker }

pub type Search {
  house: Building,
  fabric: Fabric,
  walker: Walker,
  shuts_doors: Bool,
  open_doors: Set<Size> = Set(),
  noisy_beds: List<Size> = [],
  pub notes: Notebook = Notebook(),
  pub sleepers: List<Sleep>,
}

pub fn Search.new(take house: Building, shuts_doors: Bool = false) -> Search {
  Search {
    fabric: Fabric.of(house.layout),
    walker: Walker(house),
    sleepers: house.beds.map(_ => Sleep.snoring),
    house,
    shuts_doors,
  }
}

// Walks toward a player's high notes with its eyes shut, and opens any door that it's stopped by.
pub fn Search.finds_by_ear(edit self, player: Player) -> Bool {
  var arrivals = hearing.listen(@house, @fabric, @open_doors, @walker.cell)
  for _ in 0..1200 {
    @notes.visit(@house, @walker.cell)
    if @house.share_room(@walker.cell, @house.seat(player)) { return true }
    highs =
      arrivals.first_where(it => it.voice == :player(player) and it.band == :high) else return false
    before = copy @walker
    @walker.heading = highs.heading(@house, @walker.feet)
    @walker.advance(@house, @open_doors, Intent { forward: 1.0 }, 0.1)
    @let_pass(100ms)

    has_crossed = @walker.cell != before.cell
    is_stopped = (@walker.feet - before.feet).length() < 0.1
    if has_crossed and @shuts_doors {
      @walker.heading = (@house.center(before.cell) - @walker.feet).heading()
      @leave_door_in_reach(is_open: false)
    } else if is_stopped {
      @leave_door_in_reach(is_open: true)
    }

    if has_crossed or is_stopped {
      arrivals = hearing.listen(@house, @fabric, @open_doors, @walker.cell)
    }
  }

  false
}

// It takes three seconds to turn to a door and work it.
fn Search.leave_door_in_reach(edit self, is_open: Bool) {
  door = @walker.door_in_reach(@house)?.door else return
  if @open_doors.has(door) == is_open { return }
  @let_pass(3s)
  if is_open { @open_doors.add(door) } else { @open_doors.swap_remove(door) }
  @noisy_beds =
    @house.beds.filter(bed => disturbance.is_disturbed(@house, @fabric, @open_doors, bed))
}

fn Search.let_pass(edit self, time: Duration) {
  for i, bed in @house.beds {
    has_visitor = @house.share_room(@walker.cell, bed)
    @sleepers[i] = @sleepers[i].after(Size(time.micros()), @noisy_beds.has(bed), has_visitor)
  }
}

test "in every house, following the highs leads to each player within two minutes" {
  set_time_limit(5m)
  player = each(Player.bass, Player.drums, Player.piano, Player.vibes, Player.sax)
  for number in 1..=999 {
    var search = Search(architect.design(number))
    expect search.finds_by_ear(player)
  }
}

test "in every house, a whole night goes from room to room by ear, and leaves the doors open" {
  set_time_limit(5m)
  third = each(0..3)
  for number in 333 * third + 1..=333 * (third + 1) {
    var search = Search(architect.design(number))
    var order = Player.all.list()
    var rng = random.new(number)
    rng.shuffle(edit order)
    for player in order {
      expect search.finds_by_ear(player) and search.notes.found.has(player)
    }

    expect search.notes.is_complete() and search.open_doors.size >= 5
  }
}

test "the highs lead to a player from wherever someone has wandered, whichever doors are open" (
  number: HouseNumber,
  place: u16,
  seed: u16,
  player: Player,
) {
  var search = Search(architect.design(number))
  cell = place % search.house.layout.cells.size
  if search.house.seats.has(cell) { return }
  search.walker = Walker { cell, feet: search.house.center(cell), heading: 0.0 }
  search.open_doors = survey.some_doors(search.house, seed)
  expect search.finds_by_ear(player)
}

test "the highs lead out of a back room with its doors shut, and not into its wall or ceiling" {
  (number, cell, player) = each((3, 199, Player.piano), (5, 293, Player.drums))
  var search = Search(architect.design(number))
  search.walker = Walker { cell, feet: search.house.center(cell), heading: 0.0 }
  expect search.finds_by_ear(player)
}

test "from any spot that a stored night may carry on at, the highs lead to all five" (
  number: HouseNumber,
  place: u16,
  east: i8,
  south: i8,
  seed: u16,
) {
  set_time_limit(2m)
  var search = Search(architect.design(number))
  cell = place % search.house.layout.cells.size
  middle = search.house.center(cell)
  (x, y) = (middle.x + F64(east) / 80.0, middle.y + F64(south) / 80.0)
  kept = Bookmark {
    house: number,
    stance: Stance { cell, x, y, heading: 0.0 },
    open_doors: survey.some_doors(search.house, seed),
    visited: [],
    seconds_searching: 0.0,
    doors_tried: Set(),
  }

  if not kept.fits(search.house) { return }
  search.walker = kept.stance.walker(search.house)
  search.open_doors = kept.open_doors
  for player in Player.all { expect search.finds_by_ear(player) }
}
