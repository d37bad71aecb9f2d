// Each house's best power cut.
import json { Json }
import ../house/building { HouseNumber }

pub data Outcome { woken: Int, seconds: Int } where 0 <= woken <= 3 and seconds >= 0

pub data Bests { houses: Map<HouseNumber, Outcome> = Map() }
pub Bests is Json

// Returns whether it's a new best.
pub fn Bests.offer(edit self, house: HouseNumber, outcome: Outcome) -> Bool {
  // The fewest woken wins, and then the fewest seconds. A tie keeps the older.
  claim result
    == if (old @houses).get(house) is some(best) {
      outcome.woken < best.woken or (outcome.woken == best.woken and outcome.seconds < best.seconds)
    }

  claim if result { @houses.get(house) == outcome } else { identical(self, old self) }

  // No other house gains or loses a best.
  claim every other: HouseNumber {
    other == house or @houses.get(other) == (old @houses).get(other)
  }

  if @houses.get(house) is some(best)
      and (best.woken, best.seconds) <= (outcome.woken, outcome.seconds) {
    return false
  }

  @houses[house] = outcome
  true
}
