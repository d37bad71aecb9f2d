// One note of the saxophone. It scoops up to its pitch, brightens as it swells, and then wavers.
import math { tau }
import ./filter { Hiss }

const attack_seconds = 0.045
const release_seconds = 0.07
const vibrato_hertz = 5.3
const highest_overtone = 6000.0

pub type Reed {
  hertz: F64,
  overtones: List<F64>,
  breath: Hiss,
  force: F64,
  seconds: F64,
  rate: F64,
  phase: F64 = 0.0,
  age: F64 = 0.0,
}

pub fn Reed.new(hertz: F64, force: F64, seconds: F64, rate: F64) -> Reed {
  count = (min(highest_overtone, rate / 2.0) / hertz).to_int_clamped(1, 20)
  overtones =
    List.filled_by(count, i => 0.13 * resonance(hertz * F64(i + 1)) / F64(i + 1).pow(1.25))
  Reed { hertz, overtones, breath: Hiss(2400.0, rate), force, seconds, rate }
}

// The horn favors the same few frequencies whichever note is played.
fn resonance(hertz: F64) -> F64 {
  0.9
    + 0.6 * bump(hertz, 700.0, 300.0)
    + 1.1 * bump(hertz, 1700.0, 450.0)
    + 0.6 * bump(hertz, 3000.0, 500.0)
}

fn bump(x: F64, middle: F64, width: F64) -> F64 { (-((x - middle) / width).powi(2)).exp() }

pub fn Reed.is_over(self) -> Bool { @age >= @seconds + release_seconds / 2.0 }

pub fn Reed.add_to(edit self, edit samples: [F64]) {
  bend = 1.0
    - 0.035 * (-@age / 0.03).exp()
    + 0.007 * min(@age * @age * 5.0, 1.0) * (tau * vibrato_hertz * @age).sin()
  step = tau * @hertz * bend / @rate
  for edit sample in samples {
    swell = min(@age / attack_seconds, 0.5 + (@seconds - @age) / release_seconds).clamp(0.0, 1.0)
    loudness = swell * @force
    sample += loudness * (@wave(0.55 + 0.42 * loudness) + 0.022 * @breath.next())
    @phase += step
    @age += 1.0 / @rate
  }

  @phase = @phase.floor_mod(tau)
}

// Each overtone's sine is worked out from the two below it, and is `brightness` times as strong.
fn Reed.wave(self, brightness: F64) -> F64 {
  twice_cosine = 2.0 * @phase.cos()
  var total = 0.0, sine = @phase.sin(), below = 0.0, strength = 1.0
  for level in @overtones {
    total += sine * level * strength
    above = twice_cosine * sine - below
    below = sine
    sine = above
    strength *= brightness
  }

  total
}
