// The one night that the browser remembers, and each house's best power cut.
import json { Json }
import storage
import ../house/building { HouseNumber }
import ../play/bests { Bests, Outcome }
import ../play/bookmark { Bookmark }

// Of several tabs, it's the one that went in last whose night is kept.
data Memory { bookmark: Bookmark, went_in: Moment }
Memory is Json

live stored = storage.slot<Memory?>("night", none, shows_notice: false)
var went_in = Clock.now()

pub live bookmark = @stored.value?.bookmark

// A tab that the browser has frozen misses what the others save.
pub fn catch_up() { @stored.read_again() }

pub fn replace_with(night: Bookmark) {
  @went_in = Clock.now()
  @stored.set(Memory { bookmark: night, went_in: @went_in })
}

pub fn update(night: Bookmark) {
  catch_up()
  if @stored.value is some(newest) and newest.went_in > @went_in { return }
  @stored.set(Memory { bookmark: night, went_in: @went_in })
}

// These have their own slot, so that neither they nor the night is lost if the other can't be read.
live stored_bests = storage.slot("bests", Bests {}, shows_notice: false)

pub fn best_in(house: HouseNumber) -> Outcome? { @stored_bests.value.houses.get(house) }

// Returns whether it's a new best.
pub fn offer_best(house: HouseNumber, outcome: Outcome) -> Bool {
  @stored_bests.change(it => it.offer(house, outcome))
}
