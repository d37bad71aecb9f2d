import math { tau }
import ../music/score { Tone }

const rate = 16_000.0

// One second of a note that lasts for half of it.
fn recording(tone: Tone) -> List<F64> {
  var instrument = Instrument(rate), samples = List.filled(16_000, 0.0)
  instrument.play(Note { tone, tick: 0, length: 1, force: 100 }, 0.5)
  for start in 0..samples.size by 128 { instrument.render(edit samples[start..start + 128]) }
  samples
}

fn strength_at(samples: [F64], hertz: F64) -> F64 {
  var real = 0.0, imaginary = 0.0
  for i, sample in samples {
    real += sample * (tau * hertz * F64(i) / rate).cos()
    imaginary += sample * (tau * hertz * F64(i) / rate).sin()
  }

  real.hypot(imaginary)
}

test "every instrument's A is at 220 Hz, and not a semitone to either side" {
  samples = recording(each(Tone.bass(57), Tone.piano(57), Tone.vibes(57), Tone.sax(57)))
  expect strength_at(samples, 220.0) > 5.0 * strength_at(samples, 207.65)
  expect strength_at(samples, 220.0) > 5.0 * strength_at(samples, 233.08)
}

test "a note starts without a click, and is silent soon after it ends" {
  samples = recording(each(Tone.drum(:ride), Tone.drum(:kick), Tone.piano(60), Tone.sax(60)))
  expect samples[0] == 0.0 and samples.any(sample => sample.abs() > 0.02)
  expect samples[10_000..].all(sample => sample == 0.0)
}

test "at any rate, a note is at half strength within 40 ms, and stops soon after its written end" {
  tone = each(Tone.bass(38), Tone.drum(:snare), Tone.piano(62), Tone.vibes(74), Tone.sax(65))
  per_ms = each(8, 48, 192)
  var instrument = Instrument(F64(1000 * per_ms)), samples = List.filled(320 * per_ms, 0.0)
  instrument.play(Note { tone, tick: 0, length: 2, force: 90 }, 0.1)
  for start in 0..samples.size by 128 { instrument.render(edit samples[start..start + 128]) }

  var peak = 0.0
  for sample in samples { peak = max(peak, sample.abs()) }
  expect samples[..40 * per_ms].any(sample => sample.abs() > peak / 2.0)
  expect samples[195 * per_ms..].any(sample => sample != 0.0)
  expect samples[300 * per_ms..].all(sample => sample == 0.0)
}
