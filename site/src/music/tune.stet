// The tune, which is sixteen bars of swing in D minor.

// Each column is the number of semitones above the chord's root.
pub table Quality | third: Int | fifth: Int | top: Int {
  minor_sixth     | 3          | 7          | 9
  minor_seventh   | 3          | 7          | 10
  half_diminished | 3          | 6          | 10
  dominant        | 4          | 7          | 10
  major_seventh   | 4          | 7          | 11
}

// `root` is the pitch that the bass plays.
pub data Chord { root: Int, quality: Quality }

// Whether the chord has this pitch, in any octave.
pub fn Chord.has(self, pitch: Int) -> Bool {
  [0, @quality.third, @quality.fifth, @quality.top].has((pitch - @root).floor_mod(12))
}

// The chord's four pitches, packed into the octave that begins at `lowest`.
pub fn Chord.voiced_from(self, lowest: Int) -> List<Int> {
  List.filled_by(12, step => lowest + step).filter(pitch => @has(pitch))
}

// What a melody does for one eighth note.
pub type Eighth = rest | hold | play(Int)

pub data Measure { chord: Chord, melody: List<Eighth> }

pub const measures: List<Measure> = [
  measure("D2", :minor_sixth, "A3 D4 F4 A4 - - G4 F4"),
  measure("D2", :minor_sixth, "A4 - . Ab4 G4 F4 D4 ."),
  measure("G2", :minor_seventh, "D4 G4 Bb4 D5 - - C5 Bb4"),
  measure("G2", :minor_seventh, "D5 - . C#5 C5 Bb4 G4 ."),
  measure("E2", :half_diminished, "Bb4 - A4 G4 - E4 G4 Bb4"),
  measure("A2", :dominant, "A4 - G4 E4 - C#4 E4 G4"),
  measure("D2", :minor_sixth, "F4 - E4 D4 - - - ."),
  measure("D2", :dominant, ". D4 F#4 A4 C5 - Eb5 D5"),
  measure("G2", :minor_seventh, "Bb4 - - - . G4 A4 Bb4"),
  measure("C2", :dominant, "E5 - D5 C5 - Bb4 - G4"),
  measure("F2", :major_seventh, "A4 - - - . F4 G4 A4"),
  measure("Bb1", :major_seventh, "D5 - C5 Bb4 - A4 - F4"),
  measure("E2", :half_diminished, "G4 - Bb4 D5 - - Bb4 G4"),
  measure("A1", :dominant, "C#5 - Bb4 A4 - G4 F4 E4"),
  measure("D2", :minor_sixth, "D4 - - - - - . ."),
  measure("A1", :dominant, ". E4 . E4 G4 F4 E4 C#4"),
]

const pitch_names = ["C", "C#", "D", "Eb", "E", "F", "F#", "G", "Ab", "A", "Bb", "B"]

fn measure(root: Str, quality: Quality, melody: Str) -> Measure {
  Measure {
    chord: Chord { root: pitch_of(root), quality },
    melody: melody.split(' ').list().map(eighth_of),
  }
}

fn eighth_of(word: Str) -> Eighth {
  match word {
    "." => :rest
    "-" => :hold
    else => :play(pitch_of(word))
  }
}

fn pitch_of(name: Str) -> Int {
  step = pitch_names.find(name[..name.size - 1]) else panic("the tune has an unknown note")
  octave = name[name.size - 1..].to_int() else panic("a note's name ends with its octave")
  12 * (octave + 1) + step
}

expect pitch_of("C4") == 60 and pitch_of("Bb1") == 34
