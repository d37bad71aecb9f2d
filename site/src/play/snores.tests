// Listens to the sleepers, and measures the samples that come out of the engine.
import ../acoustics/transmission { Band }
import ../audio/ears { Placement }
import ../audio/engine { Engine, Mix, Source }
import ../audio/recording { Recording, decibels, power, record }
import ../house/architect
import ../house/building { Building }
import ../music/arranger
import ../neighbors/beds
import ../neighbors/slumber { Sleep }
import ./listening { mix_in }
import ./mixer

const rate = 8_000
const house_12 = beds.made_up(architect.design(12))

fn only(mix: Mix, is_kept: fn(Source) -> Bool) -> Mix {
  Mix { ..mix, sources: mix.sources.filter(it => is_kept(it)) }
}

// Four seconds, which is more than anyone's breath.
fn four_seconds(house: Building, mix: Mix) -> Recording {
  var player = Engine(arranger.arrange(house.number), rate, sleepers: house.beds.size)
  player.set_mix(mix)
  record(edit player, 4 * rate)
}

fn level(house: Building, mix: Mix) -> F64 { decibels(four_seconds(house, mix).both_ears()) }

// A snore comes and goes, so it's judged by its loudest second, and the band by its average.
fn loudest_second(heard: Recording) -> F64 {
  seconds = List.filled_by(4, i => power(heard.part(i * rate, (i + 1) * rate).both_ears()))
  seconds.max() else panic("there are four")
}

fn average(heard: Recording) -> F64 { power(heard.both_ears()) }

// The cell on the far side of each of a room's doors.
fn just_outside(house: Building, bed: Size) -> List<Size> {
  house.doors.filter_map(door => {
    beyond = try house.layout.exit(door.cell, door.side)?.to
    if house.share_room(door.cell, bed) { return some(beyond) }
    if house.share_room(beyond, bed) { some(door.cell) } else { none }
  })
}

// Playing them all would take minutes, so each band of each voice is measured once, and scaled.
test "in every house, a snore is louder than the whole band from outside each of its shut doors" {
  set_time_limit(5m)
  any_mix = mix_in(house_12, 0)
  powers = any_mix.sources.map(source => {
    alone = Mix { ..any_mix, sources: [Source { ..source, placement: Placement { gain: 0.3 } }] }
    heard = four_seconds(house_12, alone)
    match source.voice {
      :sleeper(_) => loudest_second(heard)
      :player(_) => average(heard)
    }
  })

  for number in 1..=999 {
    house = beds.made_up(architect.design(number))
    for sleeper, bed in house.beds {
      for cell in just_outside(house, bed) {
        var snore = 0.0, band = 0.0
        for i, source in mix_in(house, cell).sources {
          if source.voice == :sleeper(sleeper) {
            snore += powers[i] * source.placement.gain.powi(2)
          }

          if source.voice is :player(_) { band += powers[i] * source.placement.gain.powi(2) }
        }

        expect snore > band
      }
    }
  }
}

test "so it is in the samples, for a few of those houses" {
  house = beds.made_up(architect.design(each(1, 12, 278, 999)))
  for sleeper, bed in house.beds {
    for cell in just_outside(house, bed) {
      mix = mix_in(house, cell)
      snore = four_seconds(house, only(mix, it => it.voice == :sleeper(sleeper)))
      band = four_seconds(house, only(mix, it => it.voice is :player(_)))
      expect loudest_second(snore) > average(band)
    }
  }
}

test "a snore and a mutter have something to hear in every band, and don't clip at the bedside" {
  mix = mix_in(house_12, house_12.beds[0], state: each(Sleep.snoring, Sleep.stirring(0)))
  expect four_seconds(house_12, mix).both_ears().all(sample => sample.abs() < 0.9)
  for band in Band.all {
    part = only(mix, it => it.voice == :sleeper(0) and it.band == band)
    expect -40.0 < level(house_12, part) < -18.0
  }
}

test "a mutter isn't a snore, and doesn't start over as the count goes up" {
  bed = house_12.beds[0]
  muttering = mix_in(house_12, bed, state: :stirring(0))
  expect four_seconds(house_12, muttering) != four_seconds(house_12, mix_in(house_12, bed))

  var player = Engine(arranger.arrange(12), rate, sleepers: 3), joined = Recording {}
  for block in 0..250 {
    player.set_mix(Mix { ..muttering, sleepers: List.filled(3, Sleep.stirring(block * 16_000)) })
    joined.extend(record(edit player, 128))
  }

  expect joined == four_seconds(house_12, muttering)
}

test "listening for a player turns a snore down by twenty decibels" {
  cell = just_outside(house_12, house_12.beds[0])[0]
  plain = only(mix_in(house_12, cell), it => it.voice is :sleeper(_))
  straining = only(mix_in(house_12, cell, followed: :sax), it => it.voice is :sleeper(_))
  expect (level(house_12, plain) - level(house_12, straining)).is_near(20.0, 0.1)
}

test "with everyone awake, or on the roof, the samples are just those of an ordinary night" {
  (ordinary, bed) = (architect.design(12), house_12.beds[0])
  expect four_seconds(house_12, mix_in(house_12, bed, state: :awake))
    == four_seconds(ordinary, mix_in(ordinary, bed))

  seconds = each(0.0, 1.5, 3.0)
  expect four_seconds(house_12, mixer.on_the_roof(mix_in(house_12, bed), seconds))
    == four_seconds(ordinary, mixer.on_the_roof(mix_in(ordinary, bed), seconds))
}
