import math { pi }
import ../music/arranger
import ../music/score { Note, Tone }

const rate = 24_000

data Recording { left: List<F64>, right: List<F64> }

fn record(
  sources: List<Source>,
  music: Score = arranger.arrange(1),
  seconds: Int = 2,
) -> Recording {
  var engine = Engine(music, rate), output = List.filled(2 * rate * seconds, F32(0.0))
  engine.set_mix(Mix { sources, echo: 1.0 })
  engine.fill(edit output)
  Recording {
    left: List.filled_by(rate * seconds, i => F64(output[2 * i])),
    right: List.filled_by(rate * seconds, i => F64(output[2 * i + 1])),
  }
}

fn source(player: Player, band: Band, gain: F64 = 1.0, bearing: F64 = 0.0) -> Source {
  Source { player, band, placement: Placement { gain, bearing } }
}

fn decibels(samples: [F64]) -> F64 {
  10.0 * (samples.sum(sample => sample * sample) / F64(samples.size)).log10()
}

fn first_sound(samples: [F64]) -> Int {
  samples.find_where(sample => sample.abs() > 1e-7) else panic("it's silent")
}

test "every player has something to hear in every band" {
  for player in Player.all {
    for band in Band.all {
      expect -45.0 < decibels(record([source(player, band)]).left) < -18.0
    }
  }
}

test "a tenth of the gain is twenty decibels quieter" {
  (loud, soft) = (record([source(:piano, :middle)]), record([source(:piano, :middle, gain: 0.1)]))
  expect (decibels(loud.left) - decibels(soft.left)).is_near(20.0, 0.1)
}

test "a sound on the right is louder there, and one behind is duller" {
  on_right = record([source(:drums, each(Band.low, Band.middle, Band.high), bearing: pi / 2.0)])
  expect decibels(on_right.right) > decibels(on_right.left) + 7.0

  (ahead, behind) = (record([source(:drums, :high)]), record([source(:drums, :high, bearing: pi)]))
  expect decibels(ahead.left) > decibels(behind.left) + 2.0
}

const chord_tones: List<Tone> = [:bass(38), :drum(:snare), :piano(62), :vibes(74), :sax(65)]

// Everyone comes in together, one second after the start.
const stab = Score {
  tempo: 120,
  bars: [chord_tones.map(tone => Note { tone, tick: 6, length: 1, force: 90 })],
}

test "all five are heard in the block that has the beat, however faint they are" {
  for player in Player.all {
    heard = record([source(player, :high, gain: each(1.0, 0.01))], music: stab)
    expect first_sound(heard.left) / 128 == rate / 128
  }
}

test "a sound on the left reaches the right ear two thirds of a millisecond late" {
  heard = record([source(:drums, :high, bearing: -pi / 2.0)], music: stab)
  expect first_sound(heard.right) - first_sound(heard.left) == 15
}

test "the whole band at once stays clear of clipping" {
  everyone = Player.all.flat_map(player => Band.all.map(band => source(player, band)))
  expect record(everyone, seconds: 8).left.all(sample => sample.abs() < 0.9)
}
