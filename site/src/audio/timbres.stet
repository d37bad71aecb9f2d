// What each struck or plucked thing sounds like: some sine waves and a burst of noise, all fading.
import ../music/score { Drum }

// `seconds` is how long it takes to fade to about a third.
pub data Partial { hertz: F64, level: F64, seconds: F64 }
pub data Timbre { partials: List<Partial>, noise: Partial, tremolo: F64 = 0.0 }

pub fn hertz_of(pitch: Int) -> F64 { 440.0 * (F64(pitch - 69) / 12.0).exp2() }

fn partial(hertz: F64, level: F64, seconds: F64) -> Partial { Partial { hertz, level, seconds } }

// The noise is the string slapping the fingerboard, which gives the bass some highs to follow.
pub fn bass(pitch: Int) -> Timbre {
  partials = List.filled_by(16, i => {
    n = F64(i + 1)
    partial(hertz_of(pitch) * n, 0.2 / n.pow(1.05), 0.55 / n.pow(0.55))
  })

  Timbre { partials, noise: partial(2100.0, 0.42, 0.028) }
}

// A piano's strings are stiff, so their overtones run a little sharp. The hammer strikes an eighth
// of the way along, which weakens the overtones that have a node near there.
pub fn piano(pitch: Int) -> Timbre {
  hertz = hertz_of(pitch)
  ring = 1.5 * (130.0 / hertz).sqrt()
  var partials = List.filled_by(11, i => {
    n = F64(i + 1)
    level = 0.11 * (0.35 + (n * 0.39).sin().abs()) / n.pow(1.15)
    partial(hertz * n * (1.0 + 0.0002 * n * n), level, ring / n.pow(0.6))
  })

  partials.push(partial(hertz * 1.002, 0.04, ring * 1.5))
  Timbre { partials, noise: partial(1400.0, 0.05, 0.01) }
}

// A vibraphone's bars are carved to ring at four and ten times their pitch.
pub fn vibes(pitch: Int) -> Timbre {
  hertz = hertz_of(pitch)
  Timbre {
    partials: [
      partial(hertz, 0.11, 1.7),
      partial(hertz * 4.0, 0.05, 0.45),
      partial(hertz * 10.0, 0.015, 0.09),
    ],
    noise: partial(3000.0, 0.05, 0.004),
    tremolo: 0.35,
  }
}

const cymbal_modes = [1370.0, 2210.0, 2960.0, 3430.0, 3890.0, 4510.0, 5230.0, 6170.0, 7310.0]

pub fn drum(kind: Drum) -> Timbre {
  match kind {
    :kick => Timbre {
      partials: [partial(58.0, 0.36, 0.13), partial(97.0, 0.2, 0.08), partial(160.0, 0.1, 0.04)],
      noise: partial(700.0, 0.4, 0.012),
    }
    :snare => Timbre {
      partials: [partial(190.0, 0.2, 0.06), partial(340.0, 0.14, 0.06), partial(530.0, 0.12, 0.06)],
      noise: partial(1500.0, 0.45, 0.08),
    }
    :ride => Timbre {
      partials: cymbal_modes.map(hertz => partial(hertz, 0.004, 0.4)),
      noise: partial(7500.0, 0.07, 0.2),
    }
    :hi_hat => Timbre { partials: [], noise: partial(6000.0, 0.16, 0.025) }
  }
}

pub type Effect = footstep | door_opening | door_closing | handle | pipes

pub fn effect(kind: Effect) -> Timbre {
  match kind {
    :footstep => Timbre {
      partials: [partial(85.0, 0.03, 0.03)],
      noise: partial(600.0, 0.05, 0.025),
    }
    :door_opening => Timbre {
      partials: [partial(1250.0, 0.03, 0.012)],
      noise: partial(450.0, 0.12, 0.12),
    }
    :door_closing => Timbre {
      partials: [partial(70.0, 0.16, 0.07), partial(135.0, 0.09, 0.05)],
      noise: partial(1100.0, 0.2, 0.02),
    }
    :handle => Timbre {
      partials: [
        partial(410.0, 0.08, 0.015), partial(2630.0, 0.1, 0.025), partial(4170.0, 0.09, 0.02),
      ],
      noise: partial(3600.0, 0.2, 0.008),
    }
    :pipes => Timbre {
      partials: [
        partial(233.0, 0.12, 0.16), partial(642.0, 0.12, 0.2), partial(1259.0, 0.08, 0.12),
        partial(2081.0, 0.05, 0.07),
      ],
      noise: partial(2400.0, 0.3, 0.01),
    }
  }
}
