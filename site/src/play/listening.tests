// What reaches someone who stands in the middle of a cell.
import ../acoustics/hearing { Arrival }
import ../acoustics/transmission { Fabric }
import ../audio/engine { Mix }
import ../house/building { Building }
import ../music/player { Player }
import ../neighbors/slumber { Sleep }
import ./mixer
import ./walker { Walker }

pub fn arrivals_in(house: Building, cell: Size, open_doors: Set<Size>) -> List<Arrival> {
  hearing.listen(house, Fabric.of(house.layout), open_doors, cell)
}

// Any sleepers are all in this state.
pub fn mix_in(
  house: Building,
  cell: Size,
  heading: F64 = 0.0,
  open_doors: Set<Size> = Set(),
  followed: Player? = none,
  state: Sleep = :snoring,
) -> Mix {
  mixer.indoors(
    house,
    arrivals_in(house, cell, open_doors),
    Walker { cell, feet: house.center(cell), heading },
    followed: followed,
    sleepers: house.beds.map(_ => state),
  )
}
