// Closes doors, and measures the samples that come out of the engine.
import math { pi }
import ../acoustics/hearing { Arrival }
import ../acoustics/survey
import ../acoustics/transmission { Band, Fabric }
import ../audio/engine { Engine, Mix }
import ../audio/recording { decibels, record }
import ../house/architect
import ../house/building { Building, HouseNumber }
import ../house/samples
import ../music/arranger
import ../music/player { Player }
import ./listening { arrivals_in }
import ./mixer
import ./walker { Walker }

const rate = 16_000
const cottage = samples.cottage()
const music = arranger.arrange(1)

// In decibels.
data Levels { left: F64, right: F64 }
Levels is vector

fn Levels.are_near(self, level: F64) -> Bool {
  @left.is_near(level, 0.1) and @right.is_near(level, 0.1)
}

// Plays on with this mix, and measures what was played.
fn play(edit engine: Engine, mix: Mix, time: Duration) -> Levels {
  engine.set_mix(mix)
  heard = record(edit engine, rate * time.ms() / 1000)
  Levels { left: decibels(heard.left), right: decibels(heard.right) }
}

fn one_of(arrivals: [Arrival], player: Player, band: Band) -> Arrival {
  arrivals.first_where(it => it.voice == :player(player) and it.band == band)
    else panic("it didn't arrive")
}

// The listener stands where the arrivals end, turned this far from the first of them.
fn mix_of(house: Building, arrivals: [Arrival], followed: Player? = none, turn: F64 = 0.0) -> Mix {
  cell = arrivals[0].cells.last() else panic("a route has cells")
  feet = house.center(cell)
  listener = Walker { cell, feet, heading: arrivals[0].heading(house, feet) + turn }
  mixer.indoors(house, arrivals, listener, followed: followed)
}

// How much louder it gets if the mix changes while the band plays, than if it had stayed the same.
fn change(before: Mix, after: Mix) -> Levels {
  var unchanged = Engine(music, rate)
  _ = play(edit unchanged, before, 200ms)
  var changed = copy unchanged
  _ = play(edit changed, after, 800ms) - play(edit unchanged, before, 800ms)
  play(edit changed, after, 500ms) - play(edit unchanged, before, 500ms)
}

test "closing the players' door takes 2.3 dB from their lows, 6.2 from mids and 8.4 from highs" {
  (band, drop) = each((Band.low, 2.3), (Band.middle, 6.2), (Band.high, 8.4))
  for player in Player.all {
    open = one_of(arrivals_in(cottage, 7, Set<Size>.of([0])), player, band)
    shut = one_of(arrivals_in(cottage, 7, Set()), player, band)
    expect change(mix_of(cottage, [open]), mix_of(cottage, [shut])).are_near(-drop)
    expect change(mix_of(cottage, [shut]), mix_of(cottage, [open])).are_near(drop)
  }
}

test "the whole band doesn't swell, even for a moment, as the mix follows a closing door" {
  turn = each(0.0, pi / 2.0, pi)
  open = mix_of(cottage, arrivals_in(cottage, 7, Set<Size>.of([0])), turn: turn)
  shut = mix_of(cottage, arrivals_in(cottage, 7, Set()), turn: turn)
  var left_open = Engine(music, rate)
  _ = play(edit left_open, open, 700ms)
  var closed = copy left_open
  for _ in 0..50 {
    louder = play(edit closed, shut, 30ms) - play(edit left_open, open, 30ms)
    expect louder.left < 0.0 and louder.right < 0.0
  }
}

fn doors_on(house: Building, arrival: Arrival) -> List<Size> {
  var doors = List<Size>()
  for i in 1..arrival.cells.size {
    if survey.between(house, arrival.cells[i - 1], arrival.cells[i]) is some(:door(door)) {
      doors.push(door)
    }
  }

  doors
}

test "to someone who faces a sound, closing a door on its route takes away just the added loss" (
  number: HouseNumber,
  place: u16,
  choice: u16,
  player: Player,
  band: Band,
  followed: Player?,
) {
  house = architect.design(number)
  cell = place % house.layout.cells.size
  var open_doors = Set.of(List.filled_by(house.doors.size, door => Size(door)))
  before = one_of(arrivals_in(house, cell, open_doors), player, band)
  doors = doors_on(house, before)
  if doors.is_empty() { return }
  open_doors.swap_remove(doors[choice % doors.size])
  after = one_of(arrivals_in(house, cell, open_doors), player, band)

  // Straining to hear a player halves their loss.
  drop = F64(after.loss - before.loss) / if followed == player { 20.0 } else { 10.0 }
  louder =
    change(mix_of(house, [before], followed: followed), mix_of(house, [after], followed: followed))
  expect drop >= 0.0 and louder.are_near(-drop)
}

test "closing a door that a sound doesn't pass leaves its route alone, even if another is as good" (
  number: HouseNumber,
  place: u16,
  seed: u16,
) {
  house = architect.design(number)
  (fabric, cell) = (Fabric.of(house.layout), place % house.layout.cells.size)
  var open_doors = survey.some_doors(house, seed)
  var before = hearing.listen(house, fabric, open_doors, cell)
  for door in copy open_doors {
    open_doors.swap_remove(door)
    after = hearing.listen(house, fabric, open_doors, cell)
    for i, arrival in before {
      expect after[i] == arrival or doors_on(house, arrival).has(door)
    }

    before = after
  }
}

// The rule is about the route. The listener's own head still dulls whatever comes from behind.
test "a sound that a door sends from behind to ahead gains just what turning round would give it" {
  house = architect.design(12)
  var open_doors = Set.of(List.filled_by(house.doors.size, door => Size(door)))
  before = one_of(arrivals_in(house, 29, open_doors), :bass, :high)
  open_doors.swap_remove(1)
  after = one_of(arrivals_in(house, 29, open_doors), :bass, :high)
  swing = after.heading(house, house.center(29)) - before.heading(house, house.center(29))
  expect after.loss == before.loss and swing.cos() < -0.9

  from_behind = mix_of(house, [before], turn: swing)
  by_closing = change(from_behind, mix_of(house, [after]))
  by_turning = change(from_behind, mix_of(house, [before]))
  expect (by_closing - by_turning).are_near(0.0)
}
