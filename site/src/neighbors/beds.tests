import ../house/architect
import ../house/grid { Direction }
import ./disturbance { is_disturbed }

// Every door that has this apartment on either side.
fn doors_of(house: Building, apartment: Text?) -> Set<Size> {
  cells = house.cell_ids().filter(cell => house.room_at(cell).apartment == apartment)
  Set.of(
    cells.flat_map(cell => Direction.all.filter_map(side => house.layout.exit(cell, side)?.door))
  )
}

fn check_beds(ordinary: Building) {
  house = made_up(ordinary)
  expect ordinary.beds.is_empty() and Building { ..house, beds: [] } == ordinary
  expect house.beds.size == 3 and Set.of(house.beds.map(bed => house.spot(bed).floor)).size == 3

  fabric = Fabric.of(house.layout)
  noisy = house.seats.map(seat => house.room_at(seat).apartment)
  for bed in house.beds {
    apartment = house.room_at(bed).apartment
    expect apartment is not none and not noisy.has(apartment)
    expect furniture.in_cell(house, bed)?.piece == :bed
    expect not is_disturbed(house, fabric, Set(), bed)
    expect noisy.any(open => is_disturbed(house, fabric, doors_of(house, open), bed))
  }
}

test "every house has three sleepers on three floors, at peace until one apartment is left open" {
  set_time_limit(5m)
  for number in 1..=999 { check_beds(architect.design(number)) }
}

// A stored night names its sleepers by their order, so these mustn't move.
test "the house number decides where the beds are" {
  house = made_up(architect.design(12))
  expect house.beds.map(bed => "{bed}: {house.place_name(bed)}")
    == ["130: Apartment 3A, parlor", "271: Apartment 1E, parlor", "217: Apartment 2F, parlor"]
}
