// The band's only clock. It counts the samples that have been played, and hands out every note.
import ./score { Note, Score }

// The rates that a browser may use, in samples a second.
pub type SampleRate = Int where 8_000 <= it <= 768_000

// A block of samples is shorter than a tick, at any tempo and any rate.
pub const longest_block = 128

pub type Conductor {
  pub readonly score: Score,
  pub readonly rate: SampleRate,
  pub readonly samples: Size = 0,
  next_tick: Size = 0,
}
  // The count of ticks is exactly what the time calls for, so the band never drifts.
  claim (@next_tick - 1) * 60 * @rate < @samples * 3 * @score.tempo <= @next_tick * 60 * @rate

pub fn Conductor.new(take music: Score, rate: SampleRate) -> Conductor {
  Conductor { score: music, rate }
}

pub fn Conductor.seconds(self) -> F64 { F64(@samples) / F64(@rate) }

// Moves on by a block of samples, and returns the notes that begin in it.
pub fn Conductor.advance(edit self, samples: Size) -> List<Note> {
  require samples <= longest_block
  spec tick = old @next_tick
  spec bar = (old @score).bars[tick / 12 % (old @score).bars.size]
  claim @samples == old @samples + samples and @score == old @score and @rate == old @rate

  // Either nobody starts a note, or all five get just what's written at one tick of one bar.
  claim if @next_tick == tick {
    result.is_empty()
  } else {
    @next_tick == tick + 1 and result == bar.filter(note => note.tick == tick % 12)
  }

  @samples += samples
  if @samples * score.ticks_per_beat * @score.tempo <= @next_tick * 60 * @rate { return [] }
  @next_tick += 1
  @score.notes_at(@next_tick - 1)
}
