// The one night that the browser remembers, and each house's best power cut.
import json { Json }
import storage
import ../house/building { HouseNumber }
import ../play/bests { Bests, Outcome }
import ../play/bookmark { Bookmark }

// Of several tabs, the one with the latest `went_in` has its night kept. Walking or working a door
// counts as going in again.
pub data Memory { bookmark: Bookmark, went_in: Moment }
pub Memory is Json

live stored = storage.slot<Memory?>("night", none, shows_notice: false)
var went_in = Clock.now()

pub live bookmark = @stored.value?.bookmark

// A tab that the browser has frozen misses what the others save.
pub fn catch_up() { @stored.read_again() }

// Whether another night has been played since this tab's.
pub fn is_superseded() -> Bool {
  catch_up()
  @stored.value is some(newest) and newest.went_in > @went_in
}

// This is for what the listener does. It's dated after what it replaces, even if the clock has been
// set back, or else that night's tab would save over it.
pub fn replace_with(night: Bookmark) {
  catch_up()
  now = Clock.now()
  @went_in = if @stored.value is some(newest) { max(now, newest.went_in + 1ms) } else { now }
  @stored.set(Memory { bookmark: night, went_in: @went_in })
}

// This is for what happens by itself.
pub fn update(night: Bookmark) {
  if not is_superseded() { @stored.set(Memory { bookmark: night, went_in: @went_in }) }
}

// These have their own slot, so that neither they nor the night is lost if the other can't be read.
live stored_bests = storage.slot("bests", Bests {}, shows_notice: false)

pub fn best_in(house: HouseNumber) -> Outcome? { @stored_bests.value.houses.get(house) }

// Returns whether it's a new best.
pub fn offer_best(house: HouseNumber, outcome: Outcome) -> Bool {
  @stored_bests.change(it => it.offer(house, outcome))
}
