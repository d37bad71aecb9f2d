// The music on paper. Each bar holds all five parts, so no part can be longer than another.
import ./player { Player }

// A tick is a third of a beat, which is what it takes to swing.
pub const ticks_per_beat = 3
pub const beats_per_bar = 4
pub const ticks_per_bar = ticks_per_beat * beats_per_bar

pub type Drum = kick | snare | ride | hi_hat

// A pitch is a MIDI note number, where 60 is middle C.
pub type Tone = bass(Int) | drum(Drum) | piano(Int) | vibes(Int) | sax(Int)

// `tick` counts from the start of the bar, `length` is in ticks, and `force` is a percentage.
pub data Note { tone: Tone, tick: Int, length: Int, force: Int }

pub fn Note.player(self) -> Player {
  match @tone {
    :bass(_) => :bass
    :drum(_) => :drums
    :piano(_) => :piano
    :vibes(_) => :vibes
    :sax(_) => :sax
  }
}

// In beats a minute.
pub type Tempo = Int where 40 <= it <= 240

pub data Score { tempo: Tempo, bars: List<List<Note>> } where bars.size > 0

// The notes that begin this many ticks after the band did. At the end it goes back to the top.
pub fn Score.notes_at(self, tick: Size) -> List<Note> {
  @bars[tick / ticks_per_bar % @bars.size].filter(note => note.tick == tick % ticks_per_bar)
}

pub fn Score.tick_seconds(self) -> F64 { 60.0 / F64(@tempo * ticks_per_beat) }
