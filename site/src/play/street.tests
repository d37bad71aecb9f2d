// Plays every house on the street, with its furniture, its doors and its acoustics.
import random
import ../acoustics/hearing
import ../acoustics/survey
import ../acoustics/transmission { Fabric }
import ../house/architect
import ../house/building { Building, HouseNumber }
import ../music/player { Player }
import ./bookmark { Bookmark, Stance }
import ./notebook { Notebook }
import ./walker { Intent, Walker }

data Search {
  house: Building,
  fabric: Fabric,
  walker: Walker,
  open_doors: Set<Size> = Set(),
  notes: Notebook = Notebook(),
}

fn Search.new(number: HouseNumber) -> Search {
  house = architect.design(number)
  Search { fabric: Fabric.of(house.layout), walker: Walker(house), house }
}

// Walks toward a player's high notes with its eyes shut, and opens any door that it's stopped by.
fn Search.finds_by_ear(edit self, player: Player) -> Bool {
  var arrivals = hearing.listen(@house, @fabric, @open_doors, @walker.cell)
  for _ in 0..1200 {
    @notes.visit(@house, @walker.cell)
    if @house.share_room(@walker.cell, @house.seat(player)) { return true }
    highs =
      arrivals.first_where(it => it.voice == :player(player) and it.band == :high) else return false
    before = copy @walker
    @walker.heading = highs.heading(@house, @walker.feet)
    @walker.advance(@house, @open_doors, Intent { forward: 1.0 }, 0.1)

    is_stopped = (@walker.feet - before.feet).length() < 0.1
    if is_stopped and @walker.door_in_reach(@house) is some(nearby) { @open_doors.add(nearby.door) }
    if is_stopped or @walker.cell != before.cell {
      arrivals = hearing.listen(@house, @fabric, @open_doors, @walker.cell)
    }
  }

  false
}

test "in every house, following the highs leads to each player within two minutes" {
  set_time_limit(5m)
  player = each(Player.bass, Player.drums, Player.piano, Player.vibes, Player.sax)
  for number in 1..=999 {
    var search = Search(number)
    expect search.finds_by_ear(player)
  }
}

test "in every house, a whole night goes from room to room by ear, and leaves the doors open" {
  set_time_limit(5m)
  third = each(0..3)
  for number in 333 * third + 1..=333 * (third + 1) {
    var search = Search(number), order = Player.all.list(), rng = random.new(number)
    rng.shuffle(edit order)
    for player in order {
      expect search.finds_by_ear(player) and search.notes.found.has(player)
    }

    expect search.notes.is_complete() and search.open_doors.size >= 5
  }
}

test "the highs lead to a player from wherever someone has wandered, whichever doors are open" (
  number: HouseNumber,
  place: u16,
  seed: u16,
  player: Player,
) {
  var search = Search(number)
  cell = place % search.house.layout.cells.size
  if search.house.seats.has(cell) { return }
  search.walker = Walker { cell, feet: search.house.center(cell), heading: 0.0 }
  search.open_doors = survey.some_doors(search.house, seed)
  expect search.finds_by_ear(player)
}

test "the highs lead out of a back room with its doors shut, and not into its wall or ceiling" {
  (number, cell, player) = each((3, 199, Player.piano), (5, 293, Player.drums))
  var search = Search(number)
  search.walker = Walker { cell, feet: search.house.center(cell), heading: 0.0 }
  expect search.finds_by_ear(player)
}

test "from any spot that a stored night may carry on at, the highs lead to all five" (
  number: HouseNumber,
  place: u16,
  east: i8,
  south: i8,
  seed: u16,
) {
  set_time_limit(2m)
  var search = Search(number)
  cell = place % search.house.layout.cells.size
  middle = search.house.center(cell)
  (x, y) = (middle.x + F64(east) / 80.0, middle.y + F64(south) / 80.0)
  kept = Bookmark {
    house: number,
    stance: Stance { cell, x, y, heading: 0.0 },
    open_doors: survey.some_doors(search.house, seed),
    visited: [],
    seconds_searching: 0.0,
    doors_tried: Set(),
  }

  if not kept.fits(search.house) { return }
  search.walker = kept.stance.walker(search.house)
  search.open_doors = kept.open_doors
  for player in Player.all { expect search.finds_by_ear(player) }
}
