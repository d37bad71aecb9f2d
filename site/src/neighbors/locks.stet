// Which doors the neighbors have locked, once they've been woken in a power cut.
import ../acoustics/transmission { Fabric }
import ../house/building { Building }
import ./disturbance
import ./slumber { Sleep }

// Nobody locks up while the listener is in their apartment, who could then never reach the band.
pub fn locked_doors(
  building: Building,
  sleepers: [Sleep],
  is_dark: Bool,
  listener: Size,
) -> Set<Size> {
  // In the dark, each woken neighbor's front doors are locked unless the listener is in with them.
  // No other door ever is.
  claim every door: Size {
    result.has(door)
      == (is_dark and any sleeper in 0..building.beds.size {
        sleepers[sleeper] == :awake and keeps_out(building, building.beds[sleeper], door, listener)
      })
  }

  // Nobody is locked in, and no door that's hung in a hall or on the stairs is locked.
  claim every door in result {
    building.room_at(building.doors[door].cell).apartment is some(apartment)
      and building.room_at(listener).apartment != apartment
  }

  var locked = Set<Size>()
  if not is_dark { return locked }
  for sleeper, bed in building.beds {
    if sleepers[sleeper] != :awake { continue }
    apartment = building.room_at(bed).apartment else panic("a bed is in an apartment")
    if building.room_at(listener).apartment == apartment { continue }
    locked.extend(front_doors(building, apartment))
  }

  locked
}

// Whether this door is between the hall and that bed's apartment, and the listener is outside.
spec fn keeps_out(building: Building, bed: Size, id: Size, listener: Size) -> Bool {
  door = building.doors.get(id) else return false
  beyond = building.layout.exit(door.cell, door.side)?.to else return false
  home = building.room_at(bed).apartment
  building.room_at(door.cell).apartment == home
    and building.room_at(beyond).kind == :hall
    and building.room_at(listener).apartment != home
}

// Whichever doors swing shut as they're locked, whoever was left in peace still is.
pub proof fn locking_up_disturbs_nobody(
  building: Building,
  fabric: Fabric,
  bed: Size,
  open_doors: Set<Size>,
  locked: Set<Size>,
) {
  require bed < fabric.size and fabric.size == building.layout.cells.size
  require not disturbance.is_disturbed(building, fabric, open_doors, bed)
  claim not disturbance.is_disturbed(building, fabric, open_doors.difference(locked), bed)

  disturbance.closing_doors_disturbs_nobody(
    building,
    fabric,
    bed,
    open_doors,
    open_doors.difference(locked),
  )
}

// A front door swings into its apartment, and has the hall on its other side.
fn front_doors(building: Building, apartment: Str) -> List<Size> {
  building.door_ids().filter(id => {
    door = building.doors[id]
    building.room_at(door.cell).apartment == apartment
      and building.layout.exit(door.cell, door.side) is some(exit)
      and building.room_at(exit.to).kind == :hall
  })
}
