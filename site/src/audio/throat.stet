// A sleeper's voice. It's a train of puffs, each of which rings at three pitches and dies away.
// Slow puffs rattle as a snore, and quick ones run together as a mutter.
import math { pi, tau }
import ../neighbors/slumber { Sleep }
import ./filter { Hiss }

data Puff { seconds: F64, formants: [F64; 3] = [0.0; 3], level: F64 = 0.0, breath: F64 = 0.0 }

const formant_levels = [0.6, 1.15, 0.3]

// `pitch` is near 1, and sets one sleeper's voice and breathing apart from another's.
pub type Throat {
  pitch: F64,
  rate: F64,
  hiss: Hiss,
  state: Sleep = :awake,
  seconds_in_state: F64 = 0.0,
  puff: Puff = Puff { seconds: 0.0 },
  puff_age: F64 = 0.0,
}

pub fn Throat.new(sleeper: Size, rate: F64) -> Throat {
  Throat { pitch: 0.88 + 0.15 * F64(sleeper), rate, hiss: Hiss(1900.0, rate) }
}

pub fn Throat.follow(edit self, state: Sleep) {
  is_same = state == @state or (state is :stirring(_) and @state is :stirring(_))
  if not is_same { @seconds_in_state = 0.0 }
  @state = state
}

// Whether the last of their sound is long gone.
pub fn Throat.is_over(self) -> Bool { @state == :awake and @seconds_in_state > 0.2 }

// A puff is always finished before the next is chosen, so no change of state can click.
pub fn Throat.render(edit self, edit samples: [F64]) {
  for edit sample in samples {
    if @puff_age >= @puff.seconds {
      @puff_age -= @puff.seconds
      @puff = @next_puff()
      @seconds_in_state += @puff.seconds
    }

    var ring = 0.0
    for i, hertz in @puff.formants { ring += formant_levels[i] * (tau * hertz * @puff_age).sin() }
    left = (1.0 - @puff_age / @puff.seconds).powi(2)
    noise = @hiss.next()
    sample = @puff.level * left * (ring + noise) + @puff.breath * noise
    @puff_age += 1.0 / @rate
  }
}

fn Throat.next_puff(self) -> Puff {
  match @state {
    :snoring => snore(@seconds_in_state, @pitch)
    :stirring(_) => mutter(@seconds_in_state, @pitch)
    :awake => Puff { seconds: 0.02 }
  }
}

// Rises from 0 to 1 and falls back between these two times, and is 0 outside them.
fn swell(time: F64, from: F64, to: F64) -> F64 {
  if from < time < to { (pi * (time - from) / (to - from)).sin().abs() } else { 0.0 }
}

// A rattling breath in, and a sigh out.
fn snore(seconds: F64, pitch: F64) -> Puff {
  time = (seconds * pitch).floor_mod(3.2)
  effort = swell(time, 0.0, 1.6)
  Puff {
    seconds: 1.0 / ((26.0 + 14.0 * effort) * pitch),
    formants: [150.0 * pitch, (480.0 + 130.0 * effort) * pitch, 1600.0 * pitch],
    level: 0.6 * effort.sqrt(),
    breath: 0.14 * swell(time, 1.7, 2.8),
  }
}

const vowels = [
  [300.0, 870.0, 2240.0],
  [640.0, 1190.0, 2390.0],
  [490.0, 1350.0, 1690.0],
  [440.0, 1020.0, 2240.0],
  [530.0, 1840.0, 2480.0],
]

// A run of syllables that falls in pitch, and then a pause.
fn mutter(seconds: F64, pitch: F64) -> Puff {
  time = (seconds * pitch).floor_mod(1.7)
  syllables = seconds * 5.0 + 0.4 * (seconds * 7.0).sin()
  effort = swell(syllables.floor_mod(1.0), 0.0, 0.9) * swell(time, 0.0, 1.35).sqrt()
  Puff {
    seconds: 1.0 / ((135.0 - 25.0 * time + 14.0 * effort) * pitch * pitch),
    formants: vowels[syllables.to_int_clamped() % vowels.size],
    level: 0.45 * effort,
  }
}
