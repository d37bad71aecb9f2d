// Plays every house's power cut by ear, as someone would who shuts each door behind them.
import random
import ../house/architect
import ../house/building { HouseNumber }
import ../music/player { Player }
import ../neighbors/beds
import ./search { Search }

fn woken_in(number: HouseNumber, shuts_doors: Bool = true) -> Int {
  var prowl = Search(beds.made_up(architect.design(number)), shuts_doors: shuts_doors)
  var order = Player.all.list(), rng = random.new(number)
  rng.shuffle(edit order)
  for player in order { expect prowl.finds_by_ear(player) }
  expect prowl.notes.is_complete() and prowl.sleepers.size == 3
  prowl.sleepers.count(sleeper => sleeper == :awake)
}

test "every house's power cut can be finished on foot with nobody woken" {
  set_time_limit(10m)
  third = each(0..3)
  for number in 333 * third + 1..=333 * (third + 1) { expect woken_in(number) == 0 }
}

test "someone who leaves the doors open does wake the neighbors" {
  expect woken_in(12, shuts_doors: false) >= 2
}
