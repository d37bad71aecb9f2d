// Places one sound around the listener's head. The far ear hears it later, softer and duller, and
// both hear it duller from behind.
import math { tau }

// `bearing` is in radians to the right of straight ahead, and `gain` scales the amplitude.
pub data Placement { gain: F64 = 0.0, bearing: F64 = 0.0 }

// How long sound takes to get round a head, and how long a change of place takes to settle.
const head_seconds = 0.00066
const glide_seconds = 0.07

data Ear { gain: F64 = 0.0, delay: F64 = 0.0, clarity: F64 = 1.0 }
Ear is vector

// `side` is -1 for the left ear and 1 for the right. The two gains' squares always have the same
// sum, so a sound doesn't get louder by moving.
fn Ear.hearing(placement: Placement, side: F64, rate: F64) -> Ear {
  toward = placement.bearing.sin() * side
  (shadow, behind) = (max(-toward, 0.0), max(-placement.bearing.cos(), 0.0))
  cutoff = 14_000.0 * (-1.6 * shadow - 2.4 * behind).exp2()
  Ear {
    gain: placement.gain * (0.5 + 0.42 * toward).sqrt(),
    delay: shadow * head_seconds * rate,
    clarity: 1.0 - (-tau * cutoff / rate).exp(),
  }
}

// The way from one sound to one ear.
pub type Channel {
  side: F64,
  rate: F64,
  history: List<F64>,
  newest: Int = 0,
  ear: Ear = Ear {},
  goal: Ear = Ear {},
  heard: F64 = 0.0,
}

pub fn Channel.new(side: F64, rate: F64) -> Channel {
  Channel { side, rate, history: List.filled(history_size, 0.0) }
}

// This is a power of two, and holds the longest delay at the highest sample rate.
const history_size = 512

pub fn Channel.place(edit self, placement: Placement) {
  @goal = Ear.hearing(placement, @side, @rate)
}

// The gain and the delay change a little with each sample, since a jump would click.
pub fn Channel.carry(edit self, sound: [F64], edit output: [F64]) {
  change = (@goal - @ear) / (glide_seconds * @rate)
  for i, sample in sound {
    @newest = (@newest + 1) & (history_size - 1)
    @history[@newest] = sample
    @heard += @ear.clarity * (@delayed(@ear.delay + change.delay * F64(i)) - @heard)
    output[i] += @heard * (@ear.gain + change.gain * F64(i))
  }

  @ear = @ear + change * F64(sound.size)
}

fn Channel.delayed(self, samples: F64) -> F64 {
  whole = samples.to_int_clamped(0, history_size - 2)
  newer = @history[(@newest - whole) & (history_size - 1)]
  older = @history[(@newest - whole - 1) & (history_size - 1)]
  newer + (older - newer) * (samples - F64(whole))
}
