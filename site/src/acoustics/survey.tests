// A slow, plain model of the acoustics. It measures the house itself, and shares no function with
// the code that it checks.
import random
import ../house/architect
import ../house/building { Building, HouseNumber }
import ../house/grid { Direction }
import ../neighbors/beds
import ./hearing { Arrival }
import ./transmission { Band, Barrier, Fabric, Passage }

// What's between two cells, if they touch.
pub fn between(house: Building, from: Size, to: Size) -> Barrier? {
  (a, b) = (house.spot(from), house.spot(to))
  (across, up) = ((a.x - b.x).abs() + (a.y - b.y).abs(), (a.floor - b.floor).abs())
  if across == 0 and up == 1 { return :floor }
  if across != 1 { return none }
  for side in Direction.all {
    if house.layout.exit(from, side) is some(exit) and exit.to == to {
      return :door(exit.door else return :air)
    }
  }

  if up == 0 { :wall } else { none }
}

pub fn all_passages(house: Building) -> List<Passage> {
  var passages = List<Passage>()
  for from in 0..house.layout.cells.size {
    for to in 0..house.layout.cells.size {
      passages.push(Passage { from, to, barrier: between(house, from, to) else continue })
    }
  }

  passages
}

fn loss_at(barrier: Barrier, open_doors: Set<Size>, band: Band) -> Int {
  losses = match barrier {
    :door(door) if not open_doors.has(door) => [35, 70, 90]
    :air | :door(_) => [12, 8, 6]
    :wall => [42, 140, 720]
    :floor => [34, 170, 780]
  }

  losses[Int(band)]
}

// The least loss from each cell to the listener, found by adding the nearest cell each time.
pub fn least_losses(
  passages: [Passage],
  open_doors: Set<Size>,
  band: Band,
  listener: Size,
) -> Map<Size, Int> {
  var least = Map<Size, Int>(), offers: List<(Int, Size)> = [(0, listener)]
  while offers.min() is some((loss, cell)) {
    least[cell] = loss
    for passage in passages {
      if passage.to == cell {
        offers.push((loss + loss_at(passage.barrier, open_doors, band), passage.from))
      }
    }

    offers.retain(offer => not least.has(offer.1))
  }

  least
}

// What someone would say who traced the route back from where they stand.
pub fn words_for(house: Building, cells: [Size], open_doors: Set<Size>) -> Text {
  var sightings = List<(Int, Text)>()
  for i in reverse 1..cells.size {
    rise = house.center(cells[i]).z - house.center(cells[i - 1]).z
    sightings.push(match between(house, cells[i - 1], cells[i]) else panic("it jumped") {
      :floor => (1, if rise > 0.0 { "through the floor" } else { "through the ceiling" })
      :wall => (2, "through a wall")
      _ if rise > 0.0 => (3, "up the stairs from below")
      _ if rise < 0.0 => (3, "down the stairs from above")
      :door(door) if not open_doors.has(door) => (4, "through a closed door")
      :door(_) => (5, "through an open door")
      :air => continue
    })
  }

  (_, words) = sightings.min_by(((rank, _)) => rank) else return "in this room"
  words
}

// Anything from none of the doors to all of them.
pub fn some_doors(house: Building, seed: Int) -> Set<Size> {
  var rng = random.new(seed), doors = Set<Size>()
  quarters = rng.between(0, 4)
  for door in 0..house.doors.size {
    if rng.below(4) < quarters { doors.add(door) }
  }

  doors
}

test "a house's passages are those found by comparing every pair of cells" (number: HouseNumber) {
  house = architect.design(number)
  (built, surveyed) = (Fabric.of(house.layout).passages, all_passages(house))
  expect built.size == surveyed.size and Set<Passage>.of(built) == Set<Passage>.of(surveyed)
}

fn maker_of(house: Building, arrival: Arrival) -> Size {
  match arrival.voice {
    :player(player) => house.seats[Int(player)]
    :sleeper(sleeper) => house.beds[sleeper]
  }
}

test "each arrival from a player or a sleeper has the least loss, and its cells add up to that" (
  number: HouseNumber,
  place: u16,
  seed: u16,
) {
  house = beds.made_up(architect.design(number))
  (listener, open_doors) = (place % house.layout.cells.size, some_doors(house, seed))
  passages = all_passages(house)
  least = Band.all.map(band => least_losses(passages, open_doors, band, listener))
  for arrival in hearing.listen(house, Fabric.of(house.layout), open_doors, listener) {
    expect least[Int(arrival.band)].get(maker_of(house, arrival)) == arrival.loss
    expect arrival.cells.first() == maker_of(house, arrival) and arrival.cells.last() == listener

    var total = 0
    for i in 1..arrival.cells.size {
      barrier = between(house, arrival.cells[i - 1], arrival.cells[i]) else panic("it jumped")
      total += loss_at(barrier, open_doors, arrival.band)
    }

    expect total == arrival.loss
  }
}

test "each arrival's words are true of its route" (number: HouseNumber, offset: u8, seed: u16) {
  house = architect.design(number)
  (fabric, open_doors) = (Fabric.of(house.layout), some_doors(house, seed))
  for listener in Int(offset % 16)..house.layout.cells.size by 16 {
    for arrival in hearing.listen(house, fabric, open_doors, listener) {
      expect arrival.way.words == words_for(house, arrival.cells, open_doors)
      expect (arrival.way == :direct) == house.share_room(listener, maker_of(house, arrival))
    }
  }
}
