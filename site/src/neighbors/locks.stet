// Which doors the neighbors have locked, once they've been woken in a power cut.
import ../house/building { Building }
import ./slumber { Sleep }

// Nobody locks up while the listener is in their apartment, who could then never reach the band.
pub fn locked_doors(
  building: Building,
  sleepers: [Sleep],
  is_dark: Bool,
  listener: Size,
) -> Set<Size> {
  var locked = Set<Size>()
  if not is_dark { return locked }
  for sleeper, bed in building.beds {
    if sleepers[sleeper] != :awake { continue }
    apartment = building.room_at(bed).apartment else panic("a bed is in an apartment")
    if building.room_at(listener).apartment == apartment { continue }
    locked.extend(front_doors(building, apartment))
  }

  locked
}

// A front door swings into its apartment, and has the hall on its other side.
fn front_doors(building: Building, apartment: Str) -> List<Size> {
  building.door_ids().filter(id => {
    door = building.doors[id]
    building.room_at(door.cell).apartment == apartment
      and building.layout.exit(door.cell, door.side) is some(exit)
      and building.room_at(exit.to).kind == :hall
  })
}
