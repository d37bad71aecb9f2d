// What happens in each frame indoors, as the listener walks, turns and finds the players.
import ../play/walker { Intent }
import ./attention
import ./doors
import ./memory
import ./neighbors
import ./night
import ./noises

pub fn advance(intent: Intent, seconds: F64) {
  night.count_time(seconds)
  step(intent, seconds)
  doors.swing(seconds)
  neighbors.trouble(seconds)
  neighbors.lock_up()
  if not night.notes.visited.has(night.cell) { explore() }

  // This goes by the intent, since a door that swings shut can move someone who's standing still.
  if intent.is_walking() and memory.is_another_tabs() { memory.take_over(night.so_far) }
}

fn step(intent: Intent, seconds: F64) {
  var moved = copy night.listener
  moved.advance(night.house, night.open_doors, intent, seconds)
  noises.count_footsteps((moved.feet - night.listener.feet).length())
  night.place_listener(moved)
}

pub fn turn(angle: F64) {
  var turned = copy night.listener
  turned.turn(angle)
  night.place_listener(turned)
}

fn explore() {
  (found_before, was_dark) = (night.last_found, night.is_dark)
  night.note_new_cell()
  if was_dark and not night.is_dark { end_the_power_cut() }
  memory.save_if_ours(night.so_far)
  if night.last_found is some(player) and found_before != player { attention.greet(player) }
}

fn end_the_power_cut() {
  neighbors.leave_in_peace()
  night.note_best(is_new: memory.offer_best(night.house.number, night.outcome))
}
