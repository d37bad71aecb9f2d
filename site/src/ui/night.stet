// The night that's being played. It's held in the shape that's saved, and the rest follows.
import ../acoustics/hearing { Arrival }
import ../acoustics/transmission { Fabric }
import ../house/building { Building }
import ../music/player { Player }
import ../neighbors/disturbance
import ../neighbors/locks
import ../play/bests { Outcome }
import ../play/bookmark { Bookmark, Stance }
import ../play/notebook { Notebook }
import ../play/walker { Intent, Walker }
import ./attention
import ./choice
import ./memory
import ./noises

const swing_seconds = 0.45

pub var house: Building = choice.house
pub var so_far = Bookmark.fresh(@house)

// The slope of the listener's gaze isn't saved, since it soon follows the floor again.
var tilt = 0.0

// The apartments of those who have just been woken.
pub var complaints = List<Text>()

// How far each door has swung, from 0 to 1.
pub var swings = List<F64>()

// `so_far` changes in every frame, but whatever reads one of these waits for that part to change.
pub live cell = @so_far.stance.cell
pub live open_doors = @so_far.open_doors
pub live sleepers = @so_far.sleepers
live visited = @so_far.visited

pub live listener = Walker { ..@so_far.stance.walker(@house), tilt: @tilt }
pub live notes = Notebook.retrace(@house, @visited)
live fabric = Fabric.of(@house.layout)
pub live is_power_cut = not @house.beds.is_empty()
pub live is_dark = @is_power_cut and not @notes.is_complete()
pub live last_found: Player? = @notes.found.keys().last()
pub live floor = @house.spot(@cell).floor
pub live arrivals = hearing.listen(@house, @fabric, @open_doors, @cell)
pub live door_in_reach = @listener.door_in_reach(@house)
pub live locked_doors = locks.locked_doors(@house, @sleepers, @is_dark, @cell)

live noisy_beds =
  @house.beds.filter(bed => disturbance.is_disturbed(@house, @fabric, @open_doors, bed))

pub live outcome = Outcome {
  woken: @sleepers.count(sleeper => sleeper == :awake),
  seconds: @so_far.seconds_searching.to_int_clamped(),
}

pub fn begin(house: Building, bookmark: Bookmark) {
  @house = house
  @so_far = bookmark
  @tilt = 0.0

  // A night that was written by hand may name a cell twice.
  @so_far.visited = @notes.visited.keys()

  // A night that was saved before there were locks may have a woken neighbor's door open.
  @so_far.open_doors = @open_doors.difference(@locked_doors)
  @swings = house.door_ids().map(door => if @open_doors.has(door) { 1.0 } else { 0.0 })
}

fn save() { memory.update(@so_far) }

pub fn drop_complaints() {
  complain.stop()
  @complaints = []
}

pub fn advance(intent: Intent, seconds: F64) {
  if not @notes.is_complete() { @so_far.seconds_searching += seconds }
  var moved = copy @listener
  moved.advance(@house, @open_doors, intent, seconds)
  noises.count_footsteps((moved.feet - @listener.feet).length())
  place_listener(moved)
  swing_doors(seconds)
  trouble_sleepers(seconds)
  shut_locked_doors()
  if not @notes.visited.has(@cell) { explore() }

  // This goes by the intent, since a door that swings shut can move someone who's standing still.
  if intent.is_walking() and memory.is_superseded() { memory.replace_with(@so_far) }
}

fn place_listener(listener: Walker) {
  @so_far.stance = Stance.of(listener)
  @tilt = listener.tilt
}

fn trouble_sleepers(seconds: F64) {
  if not @is_dark { return }
  micros = Size((seconds * 1e6).round().to_int_clamped())
  for sleeper, bed in @house.beds {
    if @sleepers[sleeper] == :awake { continue }
    @so_far.sleepers[sleeper] =
      @sleepers[sleeper].after(micros, @noisy_beds.has(bed), @house.share_room(@cell, bed))
    if @sleepers[sleeper] == :awake {
      complain(@house.room_at(bed).apartment else panic("a bed is in an apartment"))
      save()
    }
  }
}

// A door is locked when its neighbor wakes, or when the listener then leaves their apartment.
fn shut_locked_doors() {
  if not @open_doors.has_any(@locked_doors) { return }
  @so_far.open_doors = @open_doors.difference(@locked_doors)
  noises.make(:door_closing)
  save()
}

// Someone who has been woken bangs on the pipes, and is named on the screen for five seconds.
action complain(apartment: Text) {
  overlap if running

  @complaints.push(apartment)
  for _ in 0..4 {
    noises.make(:pipes)
    await sleep(300ms)
  }

  await sleep(3800ms)
  @complaints.retain(other => other != apartment)
}

fn explore() {
  (found_before, was_dark) = (@last_found, @is_dark)
  @so_far.visited.push(@cell)
  if was_dark and not @is_dark { end_the_power_cut() }
  save()
  if @last_found is some(player) and found_before != player { attention.greet(player) }
}

fn end_the_power_cut() {
  @so_far.sleepers = @sleepers.map(sleeper => sleeper.left_in_peace())
  @so_far.has_set_best = memory.offer_best(@house.number, @outcome)
}

pub fn arrivals_of(player: Player) -> List<Arrival> {
  @arrivals.filter(arrival => arrival.voice == :player(player))
}

fn swing_doors(seconds: F64) {
  for door in 0..@swings.size {
    change = (if @open_doors.has(door) { seconds } else { -seconds }) / swing_seconds
    @swings[door] = (@swings[door] + change).clamp(0.0, 1.0)
  }
}

pub fn turn(angle: F64) {
  var turned = copy @listener
  turned.turn(angle)
  place_listener(turned)
}

pub fn use_door() {
  door = @door_in_reach?.door else return
  if @locked_doors.has(door) {
    noises.rattle()
    return
  }

  if @open_doors.has(door) {
    @so_far.open_doors.swap_remove(door)
    noises.make(:door_closing)
  } else {
    @so_far.open_doors.add(door)
    noises.make(:door_opening)
    if not @notes.is_complete() { @so_far.doors_tried.add(door) }
  }

  // A door that's shut for less than a frame is still a break.
  trouble_sleepers(0.0)
  memory.replace_with(@so_far)
}
