// The house and the kind of night that are chosen, which the page's address follows.
import router
import ../house/architect
import ../house/building { Building, HouseNumber, house_count }
import ../neighbors/beds
import ./memory

// The street's switch. It's for fresh nights, so one that's carried on may be of the other kind.
pub var wants_power_cut = router.query("power") == "cut"

// Seen from the street, the house has no beds.
pub var house: Building = architect.design(first_number())
live house_with_beds = beds.made_up(@house)

pub fn house_for(is_power_cut: Bool) -> Building {
  if is_power_cut { @house_with_beds } else { @house }
}

// A link can name a house, so that two people can search the same one.
fn first_number() -> HouseNumber {
  linked = router.query("house")?.to_int()
  if linked is some(number) and HouseNumber.of(number) is some(valid) {
    valid
  } else {
    memory.bookmark?.house else (1 + Random.below(house_count))
  }
}

pub fn update_link() {
  number = @house.number
  router.replace(if @wants_power_cut { "?house={number}&power=cut" } else { "?house={number}" })
}

pub fn set_power_cut(is_wanted: Bool) {
  @wants_power_cut = is_wanted
  update_link()
}

pub fn pick_another_house() {
  @house = architect.design((@house.number + Random.below(house_count - 1)) % house_count + 1)
  update_link()
}
