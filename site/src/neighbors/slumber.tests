// Each spell is a number of tenths of a second, and whether the sleeper is disturbed for them.
fn after_spells(spells: [(Int, Bool)]) -> Sleep {
  var sleeper = Sleep.snoring
  for (tenths, is_disturbed) in spells {
    for _ in 0..tenths { sleeper = sleeper.after(100_000, is_disturbed, false) }
  }

  sleeper
}

test "eight seconds wake a sleeper for good, but not with a break in them" {
  expect after_spells([(79, true)]) == :stirring(7_900_000)
  expect after_spells([(80, true)]) == :awake
  expect after_spells([(80, true), (600, false)]) == :awake
  expect after_spells([(70, true), (1, false), (70, true)]) == :stirring(7_000_000)
}

test "a visitor wakes a sleeper, and a break settles one, in no time at all" {
  expect Sleep.snoring.after(0, false, true) == :awake
  expect Sleep.stirring(7_999_999).after(0, false, false) == :snoring
}

test "a count that's negative, or already up, can't be read" {
  text = json.encode(Sleep.stirring(6))
  expect json.try_decode<Sleep>(text) == :stirring(6)
  expect json.try_decode<Sleep>(text.replace("6", each("-1", "8000000"))) is none
}
