// Turns what reaches the listener into what the engine should play.
import ../acoustics/hearing { Arrival }
import ../audio/ears { Placement }
import ../audio/engine { Mix, Source }
import ../house/building { Building, RoomKind }
import ../house/space
import ../music/player { Player }
import ../neighbors/slumber { Sleep }
import ./walker { Walker }

table echo_in(room: RoomKind) -> F64 {
  :stairwell                    => 1.0
  :hall                         => 0.6
  :kitchen                      => 0.3
  :parlor or :bedroom or :study => 0.0
}

// In radians to the right of where the listener is facing.
pub fn bearing(building: Building, arrival: Arrival, listener: Walker) -> F64 {
  space.wrapped(arrival.heading(building, listener.feet) - listener.heading)
}

// Straining to hear one player halves their loss in decibels, which keeps a distant one audible and
// never makes a weaker route the louder. The others fade into the background, as do the sleepers.
fn gain(arrival: Arrival, followed: Player?) -> F64 {
  chosen = followed else return arrival.gain()
  if arrival.voice == :player(chosen) { arrival.gain().sqrt() * 1.3 } else { arrival.gain() * 0.1 }
}

// A route's shape has no say in its gain, so a test of every loss is a test of every arrival.
pub proof fn gain_depends_on_loss_alone(one: Arrival, other: Arrival, followed: Player?) {
  require one.loss == other.loss
  require if followed is some(it) { (one.voice == :player(it)) == (other.voice == :player(it)) }
  claim identical(gain(one, followed), gain(other, followed))
}

pub fn indoors(
  building: Building,
  arrivals: [Arrival],
  listener: Walker,
  followed: Player? = none,
  sleepers: [Sleep] = [],
) -> Mix {
  // Every arrival is played once, as its own voice and band, and at its own gain.
  claim result.sources.size == arrivals.size
  claim every i in 0..arrivals.size {
    result.sources[i].voice == arrivals[i].voice
      and result.sources[i].band == arrivals[i].band
      and identical(result.sources[i].placement.gain, gain(arrivals[i], followed))
  }

  sources = arrivals.map(arrival => Source {
    voice: arrival.voice,
    band: arrival.band,
    placement: Placement {
      gain: gain(arrival, followed),
      bearing: bearing(building, arrival, listener),
    },
  })

  Mix { sources, echo: echo_in(building.room_at(listener.cell).kind), sleepers }
}

const swell_seconds = 3.0

// The mix this long after the listener has come up from hearing `indoors`. It swells from that
// until the players stand in a row, from left to right.
pub fn on_the_roof(indoors: Mix, seconds: F64) -> Mix {
  // Nobody drops out of the mix on the way, but no sleeper is heard in it.
  claim result.sources.size == indoors.sources.size
  claim every i in 0..indoors.sources.size {
    result.sources[i].voice == indoors.sources[i].voice
      and result.sources[i].band == indoors.sources[i].band
      and if indoors.sources[i].voice is :sleeper(_) { result.sources[i].placement.gain == 0.0 }
  }

  // It eases in, since even a small share of the roof is loud beside a quiet hall.
  elapsed = min(seconds / swell_seconds, 1.0)
  share = elapsed * elapsed * (3.0 - 2.0 * elapsed)
  sources = indoors.sources.map(source => {
    :player(player) = source.voice else return Source { ..source, placement: Placement {} }
    in_the_row = Placement { gain: 0.85, bearing: F64(Int(player) - 2) * 0.3 }
    Source { ..source, placement: between(source.placement, in_the_row, share) }
  })

  Mix { ..indoors, sources, echo: indoors.echo + (0.1 - indoors.echo) * share }
}

// A gain's square root is about how loud it seems. Going by decibels would keep the faintest
// players out of earshot until the last second.
fn between(from: Placement, to: Placement, share: F64) -> Placement {
  Placement {
    gain: (from.gain.sqrt() + (to.gain.sqrt() - from.gain.sqrt()) * share).powi(2),
    bearing: from.bearing + space.wrapped(to.bearing - from.bearing) * share,
  }
}
