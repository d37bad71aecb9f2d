// Turns what reaches the listener into what the engine should play.
import ../acoustics/hearing { Arrival }
import ../audio/ears { Placement }
import ../audio/engine { Mix, Source }
import ../house/building { Building, RoomKind }
import ../house/space
import ./walker { Walker }

table echo_in(room: RoomKind) -> F64 {
  :stairwell                    => 1.0
  :hall                         => 0.6
  :kitchen                      => 0.3
  :parlor or :bedroom or :study => 0.0
}

// In radians to the right of where the listener is facing.
pub fn bearing(building: Building, arrival: Arrival, listener: Walker) -> F64 {
  space.wrapped(arrival.heading(building, listener.feet) - listener.heading)
}

pub fn indoors(building: Building, arrivals: [Arrival], listener: Walker) -> Mix {
  sources = arrivals.map(arrival => Source {
    player: arrival.player,
    band: arrival.band,
    placement: Placement { gain: arrival.gain(), bearing: bearing(building, arrival, listener) },
  })

  Mix { sources, echo: echo_in(building.room_at(listener.cell).kind) }
}
