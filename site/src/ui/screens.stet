// Which screen is showing, and the ways from one to another.
import ../play/bookmark { Bookmark }
import ./attention
import ./choice
import ./doors
import ./memory
import ./neighbors
import ./night

pub type Screen = street | indoors | roof

pub var current = Screen.street

// The night that can be carried on in the chosen house.
pub live remembered: Bookmark? = if memory.bookmark is some(it)
    and it.fits(choice.house_for(it.is_power_cut())) {
  it
} else {
  none
}

pub fn start_afresh() {
  begin(Bookmark.fresh(choice.house_for(choice.wants_power_cut)))
}

pub fn carry_on() {
  memory.catch_up()
  begin(@remembered else return)
}

// The next night is of the same kind as the one that was just played.
pub fn start_in_another_house() {
  choice.set_power_cut(night.is_power_cut)
  choice.pick_another_house()
  start_afresh()
}

// Every night begins here, fresh or not, and replaces all of the one before.
fn begin(bookmark: Bookmark) {
  night.begin(choice.house_for(bookmark.is_power_cut()), bookmark)
  doors.settle()
  neighbors.drop_complaints()
  attention.hear_everyone()
  go_indoors()
}

// This goes on with the present night.
pub fn go_indoors() {
  @current = :indoors
  choice.update_link()
  memory.take_over(night.so_far)
}

pub fn go_to_the_roof() {
  @current = :roof
  neighbors.drop_complaints()
}

// This is for walking and time. A door, a discovery or a waking is saved as it happens.
task keep_saving {
  run while @current != :street

  loop {
    await sleep(500ms)
    memory.save_if_ours(night.so_far)
  }
}
