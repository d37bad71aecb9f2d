// Writes out a performance of the tune: once as it's written, and then twice with a saxophone solo.
import random { Rng }
import ./score { Drum, Note, Score, Tone }
import ./tune { Chord, Eighth }

const choruses = 3

pub fn arrange(seed: Int) -> Score {
  var rng = random.new(seed), bars = List<List<Note>>(), solo_pitch = 62
  for chorus in 0..choruses {
    for i, measure in tune.measures {
      (chord, next) = (measure.chord, tune.measures[(i + 1) % tune.measures.size].chord)
      melody = if chorus == 0 {
        copy measure.melody
      } else {
        improvise(edit rng, chord, edit solo_pitch)
      }

      bars.push(
        bass(edit rng, chord, next)
          + drums(edit rng, i % 8 == 7)
          + piano(edit rng, chord)
          + vibes(edit rng, chord)
          + sax(melody)
      )
    }
  }

  Score { tempo: rng.between(108, 132), bars }
}

// The second eighth of each beat comes late, which is the swing.
fn tick_of(eighth: Int) -> Int { eighth / 2 * score.ticks_per_beat + eighth % 2 * 2 }

// It walks from the root through the chord, and slides into the next root by a semitone.
fn bass(edit rng: Rng, chord: Chord, next: Chord) -> List<Note> {
  (third, fifth) = (chord.root + chord.quality.third, chord.root + chord.quality.fifth)
  (second_beat, third_beat) = if rng.chance(0.5) { (third, fifth) } else { (fifth, third) }
  approach = if third_beat > next.root + 1 { next.root + 1 } else { next.root - 1 }
  line = [chord.root, second_beat, third_beat, approach]
  List.filled_by(4, beat => Note {
    tone: :bass(line[beat]),
    tick: tick_of(2 * beat),
    length: 3,
    force: rng.between(85, 100),
  })
}

// Each is a drum, a tick and a force.
const groove: List<(Drum, Int, Int)> = [
  (:ride, 0, 75), (:ride, 3, 95), (:ride, 5, 55), (:ride, 6, 75), (:ride, 9, 95), (:ride, 11, 55),
  (:kick, 0, 100), (:kick, 6, 85), (:hi_hat, 3, 80), (:hi_hat, 9, 80), (:snare, 3, 65),
  (:snare, 9, 75),
]

const fill: List<(Drum, Int, Int)> = [
  (:snare, 6, 60), (:snare, 7, 50), (:snare, 8, 65), (:snare, 10, 80), (:kick, 11, 90),
]

const asides: List<(Drum, Int, Int)> = [
  (:kick, 5, 55), (:kick, 11, 60), (:snare, 8, 35), (:snare, 11, 40),
]

fn drums(edit rng: Rng, ends_phrase: Bool) -> List<Note> {
  hits = groove + if ends_phrase { copy fill } else { rng.sample(asides, 1) }
  hits.map(((drum, tick, force)) => Note { tone: :drum(drum), tick, length: 6, force })
}

// Each has the tick and the length of two chords.
const comping = [[(0, 3), (5, 4)], [(2, 3), (9, 2)], [(3, 2), (8, 3)], [(0, 4), (8, 3)]]

fn piano(edit rng: Rng, chord: Chord) -> List<Note> {
  var notes: List<Note> = [Note { tone: :piano(chord.root + 12), tick: 0, length: 11, force: 95 }]
  for (tick, length) in comping[rng.below(comping.size)] {
    force = rng.between(55, 70)
    for pitch in chord.voiced_from(rng.between(58, 64)) {
      notes.push(Note { tone: :piano(pitch), tick, length, force })
    }
  }

  notes
}

const ripples = [[0, 3, 5, 8], [2, 3, 6, 9], [3, 4, 5, 6], [0, 5, 8, 9]]

// One mallet holds a low note, and the others run up or down the chord high above it.
fn vibes(edit rng: Rng, chord: Chord) -> List<Note> {
  var pitches = chord.voiced_from(rng.between(74, 79))
  if rng.chance(0.5) { pitches.reverse() }
  var notes: List<Note> = [
    Note { tone: :vibes(chord.voiced_from(53)[0]), tick: 0, length: 12, force: 90 },
  ]
  for i, tick in ripples[rng.below(ripples.size)] {
    notes.push(Note {
      tone: :vibes(pitches[i]),
      tick,
      length: min(6, 12 - tick),
      force: rng.between(55, 80),
    })
  }

  notes
}

fn sax(melody: [Eighth]) -> List<Note> {
  var notes = List<Note>()
  for start, eighth in melody {
    :play(pitch) = eighth else continue
    var end = start + 1
    while melody.get(end) == :hold { end += 1 }
    force = if start % 2 == 1 { 95 } else { 80 }
    notes.push(Note {
      tone: :sax(pitch),
      tick: tick_of(start),
      length: tick_of(end) - tick_of(start),
      force,
    })
  }

  notes
}

const solo_rhythms = ["xxxxx-.x", ".xxxxxx-", "x-.xxx-.", "xxx-xx--", "x--xxxxx", ".x-xx--."]
const lowest_solo_pitch = 58
const highest_solo_pitch = 73

// The solo wanders through the chord. An offbeat may lean into the next note from just below it.
fn improvise(edit rng: Rng, chord: Chord, edit pitch: Int) -> List<Eighth> {
  var line = List<Eighth>(), step = if rng.chance(0.5) { 1 } else { -1 }
  for i, mark in solo_rhythms[rng.below(solo_rhythms.size)].bytes {
    if mark != 'x' {
      line.push(if mark == '-' { :hold } else { :rest })
      continue
    }

    if rng.chance(0.2) { step = -step }
    if pitch <= lowest_solo_pitch { step = 1 }
    if pitch >= highest_solo_pitch { step = -1 }
    pitch += step
    while not chord.has(pitch) { pitch += step }

    if i % 2 == 0 and line.last() is some(:play(_)) and rng.chance(0.35) {
      line[i - 1] = :play(pitch - 1)
    }

    line.push(:play(pitch))
  }

  line
}
