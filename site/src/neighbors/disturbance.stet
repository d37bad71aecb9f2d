// Whether the band is loud enough at a bed to disturb whoever is in it.
import ../acoustics/routes
import ../acoustics/transmission { Fabric }
import ../house/building { Building }
import ../music/player { Player }

// Highs that have lost this many tenths of a decibel can be slept through.
pub const bearable_loss = 180

pub fn is_disturbed(building: Building, fabric: Fabric, open_doors: Set<Size>, bed: Size) -> Bool {
  // It's so just when some player's highs have a way to the bed that loses less than 18 dB.
  spec highs = fabric.network(open_doors, :high)
  claim result == any player: Player {
    any steps: [Size] {
      highs.is_route(steps, building.seat(player), bed) and highs.loss_along(steps) < 180
    }
  }

  found = fabric.network(open_doors, :high).best_routes(building.seats, bed)
  found.any(route => route is some(it) and it.loss < bearable_loss)
}

// If some doors are closed and none is opened, whoever was left in peace still is.
pub proof fn closing_doors_disturbs_nobody(
  building: Building,
  fabric: Fabric,
  bed: Size,
  open_before: Set<Size>,
  open_after: Set<Size>,
) {
  require bed < fabric.size and fabric.size == building.layout.cells.size
  require every door in open_after { open_before.has(door) }
  require not is_disturbed(building, fabric, open_before, bed)
  claim not is_disturbed(building, fabric, open_after, bed)

  // Any way in that's left was there before, and lost no more then.
  (clear, muffled) = (fabric.network(open_before, :high), fabric.network(open_after, :high))
  prove every player: Player {
    every steps: [Size] {
      if muffled.is_route(steps, building.seat(player), bed) { muffled.loss_along(steps) >= 180 }
    }
  } by {
    routes.more_loss_on_links_is_more_on_routes(clear, muffled, steps, building.seat(player), bed)
  }
}
