// The echo of the listener's own room, for one ear. It's four delays that feed one another.

const delay_seconds = [0.0297, 0.0371, 0.0437, 0.0533]

data Delay { samples: List<F64>, at: Size = 0, muffled: F64 = 0.0 }

fn Delay.oldest(edit self) -> F64 {
  @muffled += 0.45 * (@samples[@at] - @muffled)
  @muffled
}

fn Delay.push(edit self, sample: F64) {
  @samples[@at] = sample
  @at = if @at + 1 == @samples.size { 0 } else { @at + 1 }
}

pub type Reverb { delays: List<Delay> }

// Giving each ear a different `stretch` makes the echo seem to come from all round.
pub fn Reverb.new(stretch: F64, rate: F64) -> Reverb {
  sizes = delay_seconds.map(seconds => (seconds * stretch * rate).to_int_clamped(1, 100_000))
  Reverb { delays: sizes.map(size => Delay { samples: List.filled(size, 0.0) }) }
}

// `echo` runs from 0, for a room full of furniture, to 1, for a stairwell.
pub fn Reverb.add_to(edit self, edit samples: [F64], echo: F64) {
  (feedback, wetness) = ((0.6 + 0.24 * echo) / 2.0, 0.1 + 0.08 * echo)
  for edit sample in samples {
    (a, b, c, d) =
      (@delays[0].oldest(), @delays[1].oldest(), @delays[2].oldest(), @delays[3].oldest())
    @delays[0].push(sample + feedback * (a + b + c + d))
    @delays[1].push(sample + feedback * (a - b + c - d))
    @delays[2].push(sample + feedback * (a + b - c - d))
    @delays[3].push(sample + feedback * (a - b - c + d))
    sample += wetness * (a - b + c - d)
  }
}
