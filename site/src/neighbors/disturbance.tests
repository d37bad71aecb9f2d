import ../acoustics/survey
import ../house/architect
import ../house/building { HouseNumber }

// The least that any player's highs lose on the way to a cell, by the plain model.
fn least_loss(house: Building, open_doors: Set<Size>, cell: Size) -> Int {
  losses = survey.least_losses(survey.all_passages(house), open_doors, :high, cell)
  house.seats.filter_map(seat => copy losses.get(seat)).min() else panic("nobody is heard")
}

fn in_house_12(open_doors: [Size], bed: Size) -> (Int, Bool) {
  (house, open) = (architect.design(12), Set.of(open_doors))
  (least_loss(house, open, bed), is_disturbed(house, Fabric.of(house.layout), open, bed))
}

// Cell 96 is the far corner of 4B's parlor, and door 6 leads from the hall to Mina's kitchen.
test "a bed in 4B is quiet at 21.0 dB with every door shut, and disturbed at 12.6 with Mina's open" {
  expect in_house_12([], 96) == (210, false)
  expect in_house_12([6], 96) == (126, true)
}

test "with 3A's front door open, Yusuf's highs lose 13.2 dB on the way to its bed" {
  expect in_house_12([15], 130) == (132, true)
}

test "17.4 dB disturbs, and 18.0 doesn't" {
  outcomes = List.filled_by(40, cell => in_house_12([6], cell))
  expect outcomes.has((174, true)) and outcomes.has((180, false))
  expect not outcomes.has((174, false)) and not outcomes.has((180, true))
}

test "a bed anywhere is disturbed just when the plain model says so" (
  number: HouseNumber,
  place: u16,
  seed: u16,
) {
  house = architect.design(number)
  (bed, open_doors) = (place % house.layout.cells.size, survey.some_doors(house, seed))
  expect is_disturbed(house, Fabric.of(house.layout), open_doors, bed)
    == (least_loss(house, open_doors, bed) < 180)
}
