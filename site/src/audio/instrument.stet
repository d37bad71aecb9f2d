// All the notes that one player has sounding.
import ../music/score { Note }
import ./reed { Reed }
import ./struck { Struck }
import ./timbres { Timbre }

pub type Instrument { rate: F64, struck: List<Struck> = [], blown: List<Reed> = [] }

pub fn Instrument.new(rate: F64) -> Instrument { Instrument { rate } }

pub fn Instrument.play(edit self, note: Note, tick_seconds: F64) {
  (force, seconds) = (F64(note.force) / 100.0, F64(note.length) * tick_seconds)
  match note.tone {
    :bass(pitch) => @strike(timbres.bass(pitch), force, seconds)
    :drum(drum) => @strike(timbres.drum(drum), force, seconds)
    :piano(pitch) => @strike(timbres.piano(pitch), force, seconds)
    :vibes(pitch) => @strike(timbres.vibes(pitch), force, seconds)
    :sax(pitch) => @blown.push(Reed(timbres.hertz_of(pitch), force, seconds, @rate))
  }
}

pub fn Instrument.strike(edit self, timbre: Timbre, force: F64, seconds: F64) {
  @struck.push(Struck(timbre, force, seconds, @rate))
}

pub fn Instrument.render(edit self, edit samples: [F64]) {
  samples.fill(0.0)
  for edit voice in @struck { voice.add_to(edit samples) }
  for edit voice in @blown { voice.add_to(edit samples) }
  @struck.retain(voice => not voice.is_over())
  @blown.retain(voice => not voice.is_over())
}
