// Plays a timbre: a sound that starts at once, and then rings until it's damped.
import math { tau }
import ./filter { Hiss }
import ./timbres { Partial, Timbre }

const attack_seconds = 0.002
const damping_seconds = 0.09
const tremolo_hertz = 5.2

// A fading sine wave, in which each sample is worked out from the two before it.
data Resonator { gain: F64, damping: F64, last: F64, before: F64 = 0.0 }

fn Resonator.new(partial: Partial, rate: F64) -> Resonator {
  (angle, decay) = (tau * partial.hertz / rate, decay_of(partial, rate))
  Resonator {
    gain: 2.0 * decay * angle.cos(),
    damping: decay * decay,
    last: partial.level * angle.sin(),
  }
}

fn decay_of(partial: Partial, rate: F64) -> F64 { (-1.0 / (partial.seconds * rate)).exp() }

fn Resonator.next(edit self) -> F64 {
  value = @gain * @last - @damping * @before
  @before = @last
  @last = value
  value
}

pub type Struck {
  resonators: List<Resonator>,
  hiss: Hiss,
  noise_level: F64,
  noise_decay: F64,
  tremolo: F64,
  force: F64,
  seconds: F64,
  rate: F64,
  age: F64 = 0.0,
}

pub fn Struck.new(timbre: Timbre, force: F64, seconds: F64, rate: F64) -> Struck {
  playable = timbre.partials.filter(partial => partial.hertz < rate / 2.0)
  Struck {
    resonators: playable.map(partial => Resonator(partial, rate)),
    hiss: Hiss(timbre.noise.hertz, rate),
    noise_level: timbre.noise.level,
    noise_decay: decay_of(timbre.noise, rate),
    tremolo: timbre.tremolo,
    force,
    seconds,
    rate,
  }
}

pub fn Struck.is_over(self) -> Bool { @age >= @seconds + damping_seconds }

pub fn Struck.add_to(edit self, edit samples: [F64]) {
  for edit sample in samples {
    var value = @hiss.next() * @noise_level
    for edit resonator in @resonators { value += resonator.next() }
    sample += value * @loudness()
    @noise_level *= @noise_decay
    @age += 1.0 / @rate
  }
}

fn Struck.loudness(self) -> F64 {
  undamped = (1.0 - (@age - @seconds) / damping_seconds).clamp(0.0, 1.0)
  dip = if @tremolo == 0.0 {
    0.0
  } else {
    @tremolo * (0.5 - 0.5 * (tau * tremolo_hertz * @age).cos())
  }

  @force * min(@age / attack_seconds, 1.0) * undamped * undamped * (1.0 - dip)
}
