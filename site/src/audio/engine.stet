// Plays the score and any sleepers, splits each voice into three bands, and puts each band in its
// own place.
import ../acoustics/transmission { Band }
import ../acoustics/voice { Voice }
import ../music/conductor { Conductor, SampleRate }
import ../music/player { Player }
import ../music/score { Score }
import ../neighbors/slumber { Sleep }
import ./ears { Channel, Placement }
import ./filter { Filter, Pass }
import ./instrument { Instrument }
import ./reverb { Reverb }
import ./throat { Throat }
import ./timbres { Effect }

// Where the bands meet, in hertz.
const low_edge = 320.0
const high_edge = 1200.0

pub data Source { voice: Voice, band: Band, placement: Placement }
pub data Mix { sources: List<Source>, echo: F64, sleepers: List<Sleep> = [] }

// One band of one voice, on its way to both ears.
data Strand { filters: List<Filter>, left: Channel, right: Channel }

// Each filter is used twice, which makes the three bands add up to the whole sound again.
fn Strand.new(band: Band, rate: F64) -> Strand {
  edges: List<(Pass, F64)> = match band {
    :low => [(:low, low_edge)]
    :middle => [(:high, low_edge), (:low, high_edge)]
    :high => [(:high, high_edge)]
  }

  Strand {
    filters: (edges + edges).map(((pass, hertz)) => Filter(pass, hertz, rate)),
    left: Channel(-1.0, rate),
    right: Channel(1.0, rate),
  }
}

// Filters `sound` down to this band where it is, and adds that to what each ear gets.
fn Strand.carry(edit self, edit sound: [F64], edit left: [F64], edit right: [F64]) {
  for edit stage in @filters {
    for edit sample in sound { sample = stage.next(sample) }
  }

  @left.carry(sound, edit left)
  @right.carry(sound, edit right)
}

fn Strand.place(edit self, placement: Placement) {
  @left.place(placement)
  @right.place(placement)
}

data Musician { instrument: Instrument, strands: List<Strand> }
data Sleeper { throat: Throat, strands: List<Strand> }

fn block() -> List<F64> { List.filled(conductor.longest_block, 0.0) }

pub type Engine {
  conductor: Conductor,
  musicians: List<Musician>,
  sleepers: List<Sleeper>,
  effects: Instrument,
  left_reverb: Reverb,
  right_reverb: Reverb,
  echo: F64 = 0.0,
  left: List<F64> = block(),
  right: List<F64> = block(),
  whole: List<F64> = block(),
  part: List<F64> = block(),
}

pub fn Engine.new(take music: Score, sample_rate: SampleRate, sleepers: Size = 0) -> Engine {
  rate = F64(sample_rate)
  strands = Band.all.map(band => Strand(band, rate))
  Engine {
    conductor: Conductor(music, sample_rate),
    musicians: List.filled(Player.all.size, Musician { instrument: Instrument(rate), strands }),
    sleepers: List.filled_by(sleepers, sleeper => Sleeper {
      throat: Throat(sleeper, rate),
      strands,
    }),
    effects: Instrument(rate),
    left_reverb: Reverb(1.0, rate),
    right_reverb: Reverb(1.09, rate),
  }
}

pub fn Engine.seconds(self) -> F64 { @conductor.seconds() }

pub fn Engine.set_mix(edit self, mix: Mix) {
  // Nothing that the listener does can move the beat, or cut a note short.
  claim identical(@conductor, old @conductor)
  claim @musicians.size == old @musicians.size and every i in 0..@musicians.size {
    identical(@musicians[i].instrument, (old @musicians)[i].instrument)
  }

  @echo = mix.echo
  for sleeper, state in mix.sleepers { @sleepers[sleeper].throat.follow(state) }
  for source in mix.sources {
    match source.voice {
      :player(player) => @musicians[Int(player)].strands[Int(source.band)].place(source.placement)
      :sleeper(sleeper) => @sleepers[sleeper].strands[Int(source.band)].place(source.placement)
    }
  }
}

pub fn Engine.play(edit self, effect: Effect) {
  claim identical(self, Engine { ..old self, effects: @effects })

  @effects.strike(timbres.effect(effect), 1.0, 0.4)
}

// Fills `output` with the next samples, for the left ear and the right in turn.
pub fn Engine.fill(edit self, edit output: [F32]) {
  // The clock counts just the samples that are played, however many are asked for at once.
  claim @conductor.samples == old @conductor.samples + output.size / 2
  claim @conductor.score == old @conductor.score and @conductor.rate == old @conductor.rate

  for start in 0..output.size / 2 by conductor.longest_block {
    size = min(output.size / 2 - start, conductor.longest_block)
    @render(size)
    for i in 0..size {
      output[2 * (start + i)] = limited(@left[i])
      output[2 * (start + i) + 1] = limited(@right[i])
    }
  }
}

// Rounds off the rare peak that would clip. A compressor would turn the other players up whenever
// a door was closed on one.
fn limited(sample: F64) -> F32 {
  F32(sample / (1.0 + sample * sample * sample * sample).sqrt().sqrt())
}

fn Engine.render(edit self, size: Size) {
  for note in @conductor.advance(size) {
    @musicians[Int(note.player())].instrument.play(note, @conductor.score.tick_seconds())
  }

  @effects.render(edit @left[..size])
  @right.copy_from(@left)
  for edit musician in @musicians {
    musician.instrument.render(edit @whole[..size])
    for edit strand in musician.strands {
      @part.copy_from(@whole)
      strand.carry(edit @part[..size], edit @left, edit @right)
    }
  }

  for edit sleeper in @sleepers {
    if sleeper.throat.is_over() { continue }
    sleeper.throat.render(edit @whole[..size])
    for edit strand in sleeper.strands {
      @part.copy_from(@whole)
      strand.carry(edit @part[..size], edit @left, edit @right)
    }
  }

  @left_reverb.add_to(edit @left[..size], @echo)
  @right_reverb.add_to(edit @right[..size], @echo)
}
