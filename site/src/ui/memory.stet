// The one night that the browser remembers, and each house's best power cut.
import json { Json }
import storage
import ../house/building { HouseNumber }
import ../play/bests { Bests, Outcome }
import ../play/bookmark { Bookmark }

// Of several tabs, the one that took the memory over last has its night kept. Older pages did that
// only on going in, which is what the stored key still says.
pub data Memory { bookmark: Bookmark, taken_over_at: Moment }
pub Memory is Json { taken_over_at as "went_in" }

live stored = storage.slot<Memory?>("night", none, shows_notice: false)

// When this tab last took it over.
var taken_over_at = Clock.now()

pub live bookmark = @stored.value?.bookmark

// A tab that the browser has frozen misses what the others save.
pub fn catch_up() { @stored.read_again() }

// Whether another tab has taken the memory over since this one did.
pub fn is_another_tabs() -> Bool {
  catch_up()
  @stored.value is some(newest) and newest.taken_over_at > @taken_over_at
}

// This is for going in, walking or working a door. It's dated after what it replaces, even if the
// clock has been set back, or else that night's tab would save over it.
pub fn take_over(night: Bookmark) {
  catch_up()
  now = Clock.now()
  @taken_over_at = if @stored.value is some(newest) {
    max(now, newest.taken_over_at + 1ms)
  } else {
    now
  }

  store(night)
}

// This is for what happens by itself, which leaves another tab's night alone.
pub fn save_if_ours(night: Bookmark) {
  if not is_another_tabs() { store(night) }
}

fn store(night: Bookmark) {
  @stored.set(Memory { bookmark: night, taken_over_at: @taken_over_at })
}

// These have their own slot, so that neither they nor the night is lost if the other can't be read.
live stored_bests = storage.slot("bests", Bests {}, shows_notice: false)

pub fn best_in(house: HouseNumber) -> Outcome? { @stored_bests.value.houses.get(house) }

// Returns whether it's a new best.
pub fn offer_best(house: HouseNumber, outcome: Outcome) -> Bool {
  @stored_bests.change(it => it.offer(house, outcome))
}
