import ./instrument { Instrument }
import ./recording { energy, typical_hertz }

const rate = 24_000.0

fn struck(kind: Effect) -> List<F64> {
  var instrument = Instrument(rate), samples = List.filled(12_000, 0.0)
  instrument.strike(effect(kind), 1.0, 0.4)
  instrument.render(edit samples)
  samples
}

test "a locked door's handle is an octave above a door that opens or closes, and can be heard" {
  (handle, door) = (struck(:handle), struck(each(Effect.door_opening, Effect.door_closing)))
  expect typical_hertz(handle, rate) > 2.0 * typical_hertz(door, rate)
  expect energy(handle) > energy(struck(:door_opening))
}

// They're 90 ms apart.
test "each clack of the handle has died away before the next" {
  handle = struck(:handle)
  expect energy(handle[2160..]) < energy(handle) / 100.0
}
