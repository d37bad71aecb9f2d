// The night that's being played. It's held in the shape that's saved, and the rest follows.
import ../acoustics/hearing { Arrival }
import ../acoustics/transmission { Fabric }
import ../house/building { Building }
import ../music/player { Player }
import ../neighbors/locks
import ../neighbors/slumber { Sleep }
import ../play/bests { Outcome }
import ../play/bookmark { Bookmark, Stance }
import ../play/notebook { Notebook }
import ../play/walker { Walker }
import ./choice

pub var house: Building = choice.house
pub var so_far = Bookmark.fresh(@house)

// The slope of the listener's gaze isn't saved, since it soon follows the floor again.
var tilt = 0.0

// `so_far` changes in every frame, but whatever reads one of these waits for that part to change.
pub live cell = @so_far.stance.cell
pub live open_doors = @so_far.open_doors
pub live sleepers = @so_far.sleepers
live visited = @so_far.visited

pub live listener = Walker { ..@so_far.stance.walker(@house), tilt: @tilt }
pub live floor = @house.spot(@cell).floor
pub live notes = Notebook.retrace(@house, @visited)
pub live last_found: Player? = @notes.found.keys().last()
pub live is_power_cut = not @house.beds.is_empty()
pub live is_dark = @is_power_cut and not @notes.is_complete()
pub live locked_doors = locks.locked_doors(@house, @sleepers, @is_dark, @cell)
pub live fabric = Fabric.of(@house.layout)
pub live arrivals = hearing.listen(@house, @fabric, @open_doors, @cell)

pub live outcome = Outcome {
  woken: @sleepers.count(sleeper => sleeper == :awake),
  seconds: @so_far.seconds_searching.to_int_clamped(),
}

pub fn arrivals_of(player: Player) -> List<Arrival> {
  @arrivals.filter(arrival => arrival.voice == :player(player))
}

pub fn begin(house: Building, bookmark: Bookmark) {
  @house = house
  @so_far = bookmark
  @tilt = 0.0

  // A night that was written by hand may name a cell twice.
  @so_far.visited = @notes.visited.keys()

  // A night that was saved before there were locks may have a woken neighbor's door open.
  shut_locked_doors()
}

// The result's time and doors stop counting once the whole band has been found.
pub fn count_time(seconds: F64) {
  if not @notes.is_complete() { @so_far.seconds_searching += seconds }
}

pub fn open_door(door: Size) {
  @so_far.open_doors.add(door)
  if not @notes.is_complete() { @so_far.doors_tried.add(door) }
}

pub fn shut_door(door: Size) { @so_far.open_doors.swap_remove(door) }
pub fn shut_locked_doors() { @so_far.open_doors = @open_doors.difference(@locked_doors) }

pub fn place_listener(listener: Walker) {
  @so_far.stance = Stance.of(listener)
  @tilt = listener.tilt
}

pub fn note_new_cell() { @so_far.visited.push(@cell) }
pub fn note_sleep(sleeper: Size, state: Sleep) { @so_far.sleepers[sleeper] = state }
pub fn note_best(is_new: Bool) { @so_far.has_set_best = is_new }
