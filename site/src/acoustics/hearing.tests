import ../house/architect
import ../house/building { HouseNumber }
import ../house/samples
import ../music/player { Player }

fn arrival(listener: Size, band: Band, open_doors: [Size] = []) -> Arrival {
  house = samples.cottage()
  all = listen(house, Fabric.of(house.layout), Set.of(open_doors), listener)
  all.first_where(it => it.voice == :player(:piano) and it.band == band)
    else panic("it didn't arrive")
}

fn degrees_at(listener: Size, band: Band) -> F64 {
  house = samples.cottage()
  arrival(listener, band).heading(house, house.center(listener)).to_degrees().round()
}

test "each arrival says what it came through" {
  expect arrival(11, :low).way == :floor
  expect arrival(11, :high).way == :stairs_below
  expect arrival(6, :high).way == :shut_door
  expect arrival(6, :high, open_doors: [0]).way == :open_door
  expect arrival(8, :high).way == :direct
  expect arrival(1, :low, open_doors: [0]).way == :wall
}

test "from upstairs, sound comes through the ceiling and down the stairs" {
  house = Building { ..samples.cottage(), seats: [11; 5] }
  all = listen(house, Fabric.of(house.layout), Set(), 8).filter(it => it.voice == :player(:sax))
  expect all.map(it => it.way) == [:ceiling, :stairs_above, :stairs_above]
}

fn way_in(number: HouseNumber, listener: Size, player: Player, band: Band) -> Way? {
  house = architect.design(number)
  all = listen(house, Fabric.of(house.layout), Set(), listener)
  all.first_where(it => it.voice == :player(player) and it.band == band)?.way
}

test "a route that goes both down and up is named for its last floor or flight" {
  // Down a floor and back up, to the top floor, which has only the roof above it.
  expect way_in(12, 8, :drums, :low) == :floor

  // Up two floors, and down one.
  expect way_in(12, 220, :sax, :low) == :ceiling

  // By one staircase and along the hall, to someone who is part of the way along the other.
  expect way_in(1, 39, :bass, :high) == :stairs_above
  expect way_in(2, 26, :vibes, :high) == :stairs_below
}

test "one instrument seems to come from two places" {
  expect degrees_at(11, :low) == 90.0

  // The highs come from 0.2 m past an opening that's 3 m west, and 0.35 m north of its middle.
  expect degrees_at(11, :high) == -84.0
}

test "twenty decibels leave a tenth of the amplitude" {
  expect Arrival { ..arrival(9, :low), loss: 200 }.gain().is_near(0.1, 1e-12)
  expect arrival(9, :low).gain() == 1.0
}

test "closing a house's doors one by one never makes anything louder" (
  number: HouseNumber,
  place: u16,
) {
  house = architect.design(number)
  fabric = Fabric.of(house.layout)
  listener = place % house.layout.cells.size
  var open_doors = Set.of(List.filled_by(house.doors.size, door => Size(door)))
  var before = listen(house, fabric, open_doors, listener)
  for door in 0..house.doors.size by 3 {
    open_doors.swap_remove(door)
    after = listen(house, fabric, open_doors, listener)
    for i in 0..15 { expect after[i].gain() <= before[i].gain() }
    before = after
  }
}

test "from another floor, lows mostly come through it and highs always take the stairs" {
  var lows = List<Way>(), highs = List<Way>()
  for number in 1..=10 {
    house = architect.design(number)
    fabric = Fabric.of(house.layout)
    for cell in 0..house.layout.cells.size {
      if house.room_at(cell).kind != :hall { continue }
      for heard in listen(house, fabric, Set(), cell) {
        if house.spot(heard.voice.cell_in(house)).floor == house.spot(cell).floor { continue }
        if heard.band == :low { lows.push(heard.way) }
        if heard.band == :high { highs.push(heard.way) }
      }
    }
  }

  expect lows.count(way => way is :floor | :ceiling) * 100 / lows.size >= 80
  expect highs.all(way => way is :stairs_below | :stairs_above)
}
