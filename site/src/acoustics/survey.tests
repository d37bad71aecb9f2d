// A slow, plain model of the acoustics. It measures the house itself, and shares no function with
// the code that it checks.
import random
import ../house/architect
import ../house/building { Building, HouseNumber }
import ../house/grid { Direction }
import ./hearing
import ./transmission { Band, Barrier, Fabric, Passage }

// What's between two cells, if they touch.
pub fn between(house: Building, from: Size, to: Size) -> Barrier? {
  (a, b) = (house.spot(from), house.spot(to))
  (across, up) = ((a.x - b.x).abs() + (a.y - b.y).abs(), (a.floor - b.floor).abs())
  if across == 0 and up == 1 { return :floor }
  if across != 1 { return none }
  for side in Direction.all {
    if house.layout.exit(from, side) is some(exit) and exit.to == to {
      return :door(exit.door else return :air)
    }
  }

  if up == 0 { :wall } else { none }
}

fn all_passages(house: Building) -> List<Passage> {
  var passages = List<Passage>()
  for from in 0..house.layout.cells.size {
    for to in 0..house.layout.cells.size {
      passages.push(Passage { from, to, barrier: between(house, from, to) else continue })
    }
  }

  passages
}

fn loss_at(barrier: Barrier, open_doors: Set<Size>, band: Band) -> Int {
  losses = match barrier {
    :door(door) if not open_doors.has(door) => [35, 70, 90]
    :air | :door(_) => [12, 8, 6]
    :wall => [42, 140, 520]
    :floor => [34, 170, 580]
  }

  losses[Int(band)]
}

// The least loss from each cell to the listener, found by adding the nearest cell each time.
fn least_losses(
  passages: [Passage],
  open_doors: Set<Size>,
  band: Band,
  listener: Size,
) -> Map<Size, Int> {
  var least = Map<Size, Int>(), offers: List<(Int, Size)> = [(0, listener)]
  while offers.min() is some((loss, cell)) {
    least[cell] = loss
    for passage in passages {
      if passage.to == cell {
        offers.push((loss + loss_at(passage.barrier, open_doors, band), passage.from))
      }
    }

    offers.retain(offer => not least.has(offer.1))
  }

  least
}

// Anything from none of the doors to all of them.
pub fn some_doors(house: Building, seed: Int) -> Set<Size> {
  var rng = random.new(seed), doors = Set<Size>()
  quarters = rng.between(0, 4)
  for door in 0..house.doors.size {
    if rng.below(4) < quarters { doors.add(door) }
  }

  doors
}

test "a house's passages are those found by comparing every pair of cells" (number: HouseNumber) {
  house = architect.design(number)
  (built, surveyed) = (Fabric.of(house.layout).passages, all_passages(house))
  expect built.size == surveyed.size and Set<Passage>.of(built) == Set<Passage>.of(surveyed)
}

test "each arrival has the least loss, and its cells add up to that loss" (
  number: HouseNumber,
  place: u16,
  seed: u16,
) {
  house = architect.design(number)
  (listener, open_doors) = (place % house.layout.cells.size, some_doors(house, seed))
  passages = all_passages(house)
  least = Band.all.map(band => least_losses(passages, open_doors, band, listener))
  for arrival in hearing.listen(house, Fabric.of(house.layout), open_doors, listener) {
    expect least[Int(arrival.band)].get(house.seat(arrival.player)) == arrival.loss
    expect arrival.cells.first() == house.seat(arrival.player) and arrival.cells.last() == listener

    var total = 0
    for i in 1..arrival.cells.size {
      barrier = between(house, arrival.cells[i - 1], arrival.cells[i]) else panic("it jumped")
      total += loss_at(barrier, open_doors, arrival.band)
    }

    expect total == arrival.loss
  }
}
