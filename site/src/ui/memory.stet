// The one night that the browser remembers.
import json { Json }
import storage
import ../play/bookmark { Bookmark }

// Of several tabs, it's the one that went in last whose night is kept.
data Memory { bookmark: Bookmark, went_in: Moment }
Memory is Json

live stored = storage.slot<Memory?>("night", none, shows_notice: false)
var went_in = Clock.now()

pub live bookmark = @stored.value?.bookmark

// A tab that the browser has frozen misses what the others save.
pub fn catch_up() { @stored.read_again() }

pub fn replace_with(night: Bookmark) {
  @went_in = Clock.now()
  @stored.set(Memory { bookmark: night, went_in: @went_in })
}

pub fn update(night: Bookmark) {
  catch_up()
  if @stored.value is some(newest) and newest.went_in > @went_in { return }
  @stored.set(Memory { bookmark: night, went_in: @went_in })
}
