import math { pi, tau }
import random { Rng }
import ../music/arranger
import ../music/score { Note, Tone }
import ./recording { Recording, decibels, record, typical_hertz }

const rate = 24_000

fn recorded(
  sources: List<Source>,
  music: Score = arranger.arrange(1),
  seconds: Int = 2,
) -> Recording {
  var engine = Engine(music, rate)
  engine.set_mix(Mix { sources, echo: 1.0 })
  record(edit engine, rate * seconds)
}

fn source(player: Player, band: Band, gain: F64 = 1.0, bearing: F64 = 0.0) -> Source {
  Source { voice: :player(player), band, placement: Placement { gain, bearing } }
}

fn first_sound(samples: [F64]) -> Int {
  samples.find_where(sample => sample.abs() > 1e-7) else panic("it's silent")
}

test "every player has something to hear in every band" {
  for player in Player.all {
    for band in Band.all {
      expect -45.0 < decibels(recorded([source(player, band)]).left) < -18.0
    }
  }
}

test "turning one player up plays their part, and nobody else's" {
  music = arranger.arrange(1)
  for player in Player.all {
    part = music.bars.map(bar => bar.filter(note => note.player() == player))
    sources = Band.all.map(band => source(player, band))
    expect recorded(sources, music: music)
      == recorded(sources, music: Score { ..music, bars: part })
  }
}

test "the band's lows, mids and highs are at those pitches" {
  hertz = Band.all.map(band => {
    typical_hertz(recorded(Player.all.map(player => source(player, band))).left, F64(rate))
  })

  expect hertz[0] < 200.0 and 450.0 < hertz[1] < 900.0 and hertz[2] > 2000.0
}

test "a tenth of the gain is twenty decibels quieter" {
  (loud, soft) =
    (recorded([source(:piano, :middle)]), recorded([source(:piano, :middle, gain: 0.1)]))
  expect (decibels(loud.left) - decibels(soft.left)).is_near(20.0, 0.1)
}

test "a sound on the right is louder there, and one behind is duller" {
  on_right = recorded([source(:drums, each(Band.low, Band.middle, Band.high), bearing: pi / 2.0)])
  expect decibels(on_right.right) > decibels(on_right.left) + 7.0

  (ahead, behind) =
    (recorded([source(:drums, :high)]), recorded([source(:drums, :high, bearing: pi)]))
  expect decibels(ahead.left) > decibels(behind.left) + 2.0
}

const chord_tones: List<Tone> = [:bass(38), :drum(:snare), :piano(62), :vibes(74), :sax(65)]

// Everyone comes in together, one second after the start.
const stab = Score {
  tempo: 120,
  bars: [chord_tones.map(tone => Note { tone, tick: 6, length: 1, force: 90 })],
}

test "all five are heard in the block that has the beat, however faint they are" {
  for player in Player.all {
    heard = recorded([source(player, :high, gain: each(1.0, 0.01))], music: stab)
    expect first_sound(heard.left) / 128 == rate / 128
  }
}

// Every band of every player is up to 40 decibels down, and in any direction.
fn any_mix(edit rng: Rng) -> Mix {
  var sources = List<Source>()
  for player in Player.all {
    for band in Band.all {
      sources.push(source(player, band, gain: 0.01.pow(rng.float()), bearing: tau * rng.float()))
    }
  }

  Mix { sources, echo: rng.float() }
}

// The next block, or at a very high rate, as long as a sound takes to get round the head.
fn glimpse(take engine: Engine, sample_rate: SampleRate) -> Recording {
  record(edit engine, max(128, sample_rate / 1500))
}

fn without(music: Score, player: Player) -> Score {
  Score { ..music, bars: music.bars.map(bar => bar.filter(note => note.player() != player)) }
}

// Earlier notes are still ringing, so no silence shows where a note starts. But a player has come
// in if the samples differ from those of an engine that has just had their part taken away.
fn check_timing(music: Score, sample_rate: SampleRate, bars: Int) {
  var engine = Engine(music, sample_rate), rng = random.new(sample_rate), played = 0, tick = 0
  var stand_ins = Player.all.map(player => Conductor(without(music, player), sample_rate))
  while tick < 12 * bars {
    if played == 0 or rng.chance(0.1) { engine.set_mix(any_mix(edit rng)) }
    if rng.chance(0.005) { engine.play(:door_closing) }

    // There are three ticks to a beat, so each takes 20 / tempo seconds.
    if tick * 20 * sample_rate / music.tempo < played + 128 {
      written = music.bars[tick / 12 % music.bars.size].filter(note => note.tick == tick % 12)
      heard = glimpse(engine, sample_rate)
      for i, player in Player.all {
        has_come_in = glimpse(Engine { ..engine, conductor: stand_ins[i] }, sample_rate) != heard
        expect has_come_in == written.any(note => note.player() == player)
      }

      tick += 1
    }

    _ = record(edit engine, 128)
    for edit stand_in in stand_ins { _ = stand_in.advance(128) }
    played += 128
  }
}

test "through the whole tune and back to the top, everyone comes in on time as the mix changes" {
  set_time_limit(2m)
  (house, sample_rate) = each((1, 8_000), (2, 22_050), (3, 44_100), (12, 48_000))
  music = arranger.arrange(house)
  check_timing(music, sample_rate, music.bars.size + 1)
}

test "everyone comes in on time at the highest sample rates too" {
  set_time_limit(2m)
  check_timing(arranger.arrange(999), each(96_000, 192_000, 768_000), 2)
}

test "a long buffer gets the same samples as a block at a time" {
  var in_blocks = Engine(arranger.arrange(1), rate), rng = random.new(1), joined = Recording {}
  in_blocks.set_mix(any_mix(edit rng))
  var at_once = copy in_blocks
  for _ in 0..200 { joined.extend(record(edit in_blocks, 128)) }
  joined.extend(record(edit in_blocks, 50))
  expect record(edit at_once, 200 * 128 + 50) == joined
}

test "a sound on the left reaches the right ear two thirds of a millisecond late" {
  heard = recorded([source(:drums, :high, bearing: -pi / 2.0)], music: stab)
  expect first_sound(heard.right) - first_sound(heard.left) == 15
}

test "the whole band at once stays clear of clipping" {
  everyone = Player.all.flat_map(player => Band.all.map(band => source(player, band)))
  expect recorded(everyone, seconds: 8).left.all(sample => sample.abs() < 0.9)
}
