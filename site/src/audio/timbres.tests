import math { tau }
import ./instrument { Instrument }

const rate = 24_000.0

fn recording(kind: Effect) -> List<F64> {
  var instrument = Instrument(rate), samples = List.filled(12_000, 0.0)
  instrument.strike(effect(kind), 1.0, 0.4)
  instrument.render(edit samples)
  samples
}

fn energy(samples: [F64]) -> F64 { samples.sum(sample => sample * sample) }

// The pitch of a sine wave that's as loud, and that changes as fast.
fn typical_hertz(samples: [F64]) -> F64 {
  changes = List.filled_by(samples.size - 1, i => samples[i + 1] - samples[i])
  (energy(changes) / energy(samples)).sqrt() * rate / tau
}

test "a locked door's handle is an octave above a door that opens or closes, and can be heard" {
  (handle, door) = (recording(:handle), recording(each(Effect.door_opening, Effect.door_closing)))
  expect typical_hertz(handle) > 2.0 * typical_hertz(door)
  expect energy(handle) > energy(recording(:door_opening))
}

// They're 90 ms apart.
test "each clack of the handle has died away before the next" {
  handle = recording(:handle)
  expect energy(handle[2160..]) < energy(handle) / 100.0
}
