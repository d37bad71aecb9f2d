// Two-pole filters, with the formulas from Robert Bristow-Johnson's Audio EQ Cookbook.
import math { tau }

pub type Pass = low | band | high

pub type Filter { b0: F64, b1: F64, b2: F64, a1: F64, a2: F64, z1: F64 = 0.0, z2: F64 = 0.0 }

pub fn Filter.new(pass: Pass, hertz: F64, rate: F64) -> Filter {
  // A filter that's tuned above half the sample rate would blow up.
  angle = tau * min(hertz / rate, 0.45)
  (cosine, alpha) = (angle.cos(), angle.sin() / 2.0.sqrt())
  (b0, b1, b2) = match pass {
    :low => ((1.0 - cosine) / 2.0, 1.0 - cosine, (1.0 - cosine) / 2.0)
    :band => (alpha, 0.0, -alpha)
    :high => ((1.0 + cosine) / 2.0, -1.0 - cosine, (1.0 + cosine) / 2.0)
  }

  a0 = 1.0 + alpha
  Filter { b0: b0 / a0, b1: b1 / a0, b2: b2 / a0, a1: -2.0 * cosine / a0, a2: (1.0 - alpha) / a0 }
}

pub fn Filter.next(edit self, input: F64) -> F64 {
  output = @b0 * input + @z1
  @z1 = @b1 * input - @a1 * output + @z2
  @z2 = @b2 * input - @a2 * output
  output
}

// Noise in a band around one frequency.
pub type Hiss { state: u32, filter: Filter }

pub fn Hiss.new(hertz: F64, rate: F64) -> Hiss {
  Hiss { state: 0x2545f491, filter: Filter(:band, hertz, rate) }
}

pub fn Hiss.next(edit self) -> F64 {
  @state = @state *% 1_664_525 +% 1_013_904_223
  @filter.next(F64(@state) / 2_147_483_648.0 - 1.0)
}
