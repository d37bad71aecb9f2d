// Records what an engine plays, and measures it.
import math { tau }
import ./engine { Engine }

pub data Recording { left: List<F64> = [], right: List<F64> = [] }

// Plays on for this many samples in each ear.
pub fn record(edit engine: Engine, count: Size) -> Recording {
  var output = List.filled(2 * count, F32(0.0))
  engine.fill(edit output)
  Recording {
    left: List.filled_by(count, i => F64(output[2 * i])),
    right: List.filled_by(count, i => F64(output[2 * i + 1])),
  }
}

pub fn Recording.extend(edit self, more: Recording) {
  @left.extend(more.left)
  @right.extend(more.right)
}

pub fn Recording.part(self, from: Size, to: Size) -> Recording {
  Recording { left: @left[from..to].list(), right: @right[from..to].list() }
}

pub fn Recording.both_ears(self) -> List<F64> { @left + @right }

pub fn energy(samples: [F64]) -> F64 { samples.sum(sample => sample * sample) }
pub fn power(samples: [F64]) -> F64 { energy(samples) / F64(samples.size) }
pub fn decibels(samples: [F64]) -> F64 { 10.0 * power(samples).log10() }

// The pitch of a sine wave that's as loud, and that changes as fast.
pub fn typical_hertz(samples: [F64], rate: F64) -> F64 {
  changes = List.filled_by(samples.size - 1, i => samples[i + 1] - samples[i])
  (power(changes) / power(samples)).sqrt() * rate / tau
}

test "a sine wave of full height measures 3 dB down, and at its own pitch" {
  wave = List.filled_by(8_000, i => (tau * 100.0 * F64(i) / 8_000.0).sin())
  expect decibels(wave).is_near(-3.01, 0.01) and typical_hertz(wave, 8_000.0).is_near(100.0, 0.1)
}
