// Listens to the sleepers, and measures the samples that come out of the engine.
import ../acoustics/hearing
import ../acoustics/transmission { Band, Fabric }
import ../audio/ears { Placement }
import ../audio/engine { Engine, Mix, Source }
import ../house/architect
import ../house/building { Building }
import ../music/arranger
import ../music/player { Player }
import ../neighbors/beds
import ../neighbors/slumber { Sleep }
import ./mixer
import ./walker { Walker }

const rate = 8_000
const house_12 = beds.made_up(architect.design(12))

fn heard_in(house: Building, cell: Size, state: Sleep = :snoring, followed: Player? = none) -> Mix {
  arrivals = hearing.listen(house, Fabric.of(house.layout), Set(), cell)
  listener = Walker { cell, feet: house.center(cell), heading: 0.0 }
  mixer.indoors(house, arrivals, listener, followed: followed, sleepers: house.beds.map(_ => state))
}

fn only(mix: Mix, is_kept: fn(Source) -> Bool) -> Mix {
  Mix { ..mix, sources: mix.sources.filter(it => is_kept(it)) }
}

// Four seconds, which is more than anyone's breath.
fn record(house: Building, mix: Mix) -> List<F32> {
  var player = Engine(arranger.arrange(house.number), rate, sleepers: house.beds.size)
  var output = List.filled(2 * rate * 4, F32(0.0))
  player.set_mix(mix)
  player.fill(edit output)
  output
}

fn decibels(house: Building, mix: Mix) -> F64 {
  samples = record(house, mix)
  10.0 * (samples.sum(sample => F64(sample).powi(2)) / F64(samples.size)).log10()
}

// The cell on the far side of each of a room's doors.
fn just_outside(house: Building, bed: Size) -> List<Size> {
  house.doors.filter_map(door => {
    beyond = try house.layout.exit(door.cell, door.side)?.to
    if house.share_room(door.cell, bed) { return some(beyond) }
    if house.share_room(beyond, bed) { some(door.cell) } else { none }
  })
}

// The mean square of the samples, over the loudest second of a snore or the whole of anything else.
fn power(house: Building, mix: Mix) -> F64 {
  is_snore = mix.sources.all(it => it.voice is :sleeper(_))
  var most = 0.0
  for stretch in record(house, mix).chunks(2 * rate * if is_snore { 1 } else { 4 }) {
    most = max(most, stretch.sum(sample => F64(sample).powi(2)) / F64(stretch.size))
  }

  most
}

// Playing them all would take minutes, so each band of each voice is measured once, and scaled.
test "in every house, a snore is louder than the whole band from outside each of its shut doors" {
  set_time_limit(5m)
  any_mix = heard_in(house_12, 0)
  powers = any_mix.sources.map(source => {
    power(house_12, Mix {
      ..any_mix,
      sources: [Source { ..source, placement: Placement { gain: 0.3 } }],
    })
  })

  for number in 1..=999 {
    house = beds.made_up(architect.design(number))
    for sleeper, bed in house.beds {
      for cell in just_outside(house, bed) {
        var snore = 0.0, band = 0.0
        for i, source in heard_in(house, cell).sources {
          if source.voice == :sleeper(sleeper) {
            snore += powers[i] * source.placement.gain.powi(2)
          }

          if source.voice is :player(_) { band += powers[i] * source.placement.gain.powi(2) }
        }

        expect snore > band
      }
    }
  }
}

test "so it is in the samples, for a few of those houses" {
  house = beds.made_up(architect.design(each(1, 12, 278, 999)))
  for sleeper, bed in house.beds {
    for cell in just_outside(house, bed) {
      mix = heard_in(house, cell)
      expect power(house, only(mix, it => it.voice == :sleeper(sleeper)))
        > power(house, only(mix, it => it.voice is :player(_)))
    }
  }
}

test "a snore and a mutter have something to hear in every band, and don't clip at the bedside" {
  mix = heard_in(house_12, house_12.beds[0], state: each(Sleep.snoring, Sleep.stirring(0)))
  expect record(house_12, mix).all(sample => sample.abs() < 0.9)
  for band in Band.all {
    level = decibels(house_12, only(mix, it => it.voice == :sleeper(0) and it.band == band))
    expect -40.0 < level < -18.0
  }
}

test "a mutter isn't a snore, and doesn't start over as the count goes up" {
  bed = house_12.beds[0]
  muttering = heard_in(house_12, bed, state: :stirring(0))
  expect record(house_12, muttering) != record(house_12, heard_in(house_12, bed))

  var player = Engine(arranger.arrange(12), rate, sleepers: 3), joined = List<F32>()
  for block in 0..250 {
    var output = List.filled(256, F32(0.0))
    player.set_mix(Mix { ..muttering, sleepers: List.filled(3, Sleep.stirring(block * 16_000)) })
    player.fill(edit output)
    joined.append(output)
  }

  expect joined == record(house_12, muttering)
}

test "listening for a player turns a snore down by twenty decibels" {
  cell = just_outside(house_12, house_12.beds[0])[0]
  plain = only(heard_in(house_12, cell), it => it.voice is :sleeper(_))
  straining = only(heard_in(house_12, cell, followed: :sax), it => it.voice is :sleeper(_))
  expect (decibels(house_12, plain) - decibels(house_12, straining)).is_near(20.0, 0.1)
}

test "with everyone awake, or on the roof, the samples are just those of an ordinary night" {
  (ordinary, bed) = (architect.design(12), house_12.beds[0])
  expect record(house_12, heard_in(house_12, bed, state: :awake))
    == record(ordinary, heard_in(ordinary, bed))

  seconds = each(0.0, 1.5, 3.0)
  expect record(house_12, mixer.on_the_roof(heard_in(house_12, bed), seconds))
    == record(ordinary, mixer.on_the_roof(heard_in(ordinary, bed), seconds))
}
