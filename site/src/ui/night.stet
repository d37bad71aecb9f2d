// The state of one night's search: the house, its doors, and where the listener is.
import router
import ../acoustics/hearing { Arrival }
import ../acoustics/transmission { Fabric }
import ../house/architect
import ../house/building { Building, HouseNumber, house_count }
import ../music/player { Player }
import ../neighbors/beds
import ../neighbors/disturbance
import ../neighbors/locks
import ../neighbors/slumber { Sleep }
import ../play/bests { Outcome }
import ../play/bookmark { Bookmark, Stance }
import ../play/notebook { Notebook }
import ../play/walker { Intent, Walker }
import ./attention
import ./memory
import ./noises

const swing_seconds = 0.45

pub type Phase = street | indoors | roof

// The street's switch. It's for fresh nights, so one that's carried on may be of the other kind.
pub var wants_power_cut = router.query("power") == "cut"

pub var phase = Phase.street
pub var house: Building = architect.design(first_number())
pub var listener = Walker(@house)
pub var notes = Notebook()
pub var open_doors = Set<Size>()
pub var sleepers = List<Sleep>()

// These two stop counting once the whole band has been found.
pub var seconds_searching = 0.0
pub var doors_tried = Set<Size>()

var has_set_best = false

// The apartments of those who have just been woken.
pub var complaints = List<Text>()

// How far each door has swung, from 0 to 1.
pub var swings = List.filled(@house.doors.size, 0.0)

live fabric = Fabric.of(@house.layout)
pub live is_power_cut = not @house.beds.is_empty()
pub live is_dark = @is_power_cut and not @notes.is_complete()
pub live last_found: Player? = @notes.found.keys().last()
pub live cell = @listener.cell
pub live floor = @house.spot(@cell).floor
pub live arrivals = hearing.listen(@house, @fabric, @open_doors, @cell)
pub live door_in_reach = @listener.door_in_reach(@house)
pub live locked_doors = locks.locked_doors(@house, @sleepers, @is_dark, @cell)

live noisy_beds =
  @house.beds.filter(bed => disturbance.is_disturbed(@house, @fabric, @open_doors, bed))

pub live outcome = Outcome {
  woken: @sleepers.count(sleeper => sleeper == :awake),
  seconds: @seconds_searching.to_int_clamped(),
}

pub live best = memory.best_in(@house.number)

// It's no longer new once another tab has beaten it.
pub live is_best_new = @has_set_best and @best == @outcome

// The night that can be carried on in this house.
pub live remembered: Bookmark? = if memory.bookmark is some(it)
    and it.fits(house_for(it.is_power_cut())) {
  it
} else {
  none
}

// Seen from the street, the house has no beds yet.
live house_with_beds = beds.made_up(@house)

fn house_for(is_power_cut: Bool) -> Building {
  if is_power_cut { @house_with_beds } else { @house }
}

// A link can name a house, so that two people can search the same one.
fn first_number() -> HouseNumber {
  linked = router.query("house")?.to_int()
  if linked is some(number) and HouseNumber.of(number) is some(valid) {
    valid
  } else {
    memory.bookmark?.house else (1 + Random.below(house_count))
  }
}

fn update_link() {
  number = @house.number
  router.replace(if @wants_power_cut { "?house={number}&power=cut" } else { "?house={number}" })
}

pub fn choose_power_cut(is_wanted: Bool) {
  @wants_power_cut = is_wanted
  update_link()
}

pub fn start_afresh() {
  @house = house_for(@wants_power_cut)
  @sleepers = @house.beds.map(_ => Sleep.snoring)
  go_in()
}

pub fn go_in() {
  @phase = :indoors
  update_link()
  memory.replace_with(so_far())
}

pub fn carry_on() {
  memory.catch_up()
  kept = @remembered else return
  @house = house_for(kept.is_power_cut())
  @sleepers = kept.sleepers
  @listener = kept.stance.walker(@house)
  @notes = Notebook.retrace(@house, kept.visited)

  // A night that was saved before there were locks may have a woken neighbor's door open.
  @open_doors = kept.open_doors.difference(@locked_doors)
  for door in @open_doors { @swings[door] = 1.0 }
  @seconds_searching = kept.seconds_searching
  @doors_tried = kept.doors_tried
  @has_set_best = kept.has_set_best
  go_in()
}

fn so_far() -> Bookmark {
  Bookmark {
    house: @house.number,
    stance: Stance.of(@listener),
    open_doors: @open_doors,
    visited: @notes.visited.keys(),
    seconds_searching: @seconds_searching,
    doors_tried: @doors_tried,
    sleepers: @sleepers,
    has_set_best: @has_set_best,
  }
}

fn save() { memory.update(so_far()) }

// This is for walking and time. A door, a discovery or a waking is saved as it happens.
task keep_saving {
  run while @phase != :street

  loop {
    await sleep(500ms)
    save()
  }
}

pub fn go_to_the_roof() {
  @phase = :roof
  complain.stop()
  @complaints = []
}

pub fn choose_another_house() {
  @house = architect.design((@house.number + Random.below(house_count - 1)) % house_count + 1)
  @listener = Walker(@house)
  @notes = Notebook()
  @open_doors = Set()
  @swings = List.filled(@house.doors.size, 0.0)
  @seconds_searching = 0.0
  @doors_tried = Set()
  @has_set_best = false
  attention.hear_everyone()
  update_link()
}

pub fn advance(intent: Intent, seconds: F64) {
  if not @notes.is_complete() { @seconds_searching += seconds }
  before = copy @listener.feet
  @listener.advance(@house, @open_doors, intent, seconds)
  noises.count_footsteps((@listener.feet - before).length())
  swing_doors(seconds)
  trouble_sleepers(seconds)
  shut_locked_doors()
  if not @notes.visited.has(@cell) { explore() }

  // This goes by the intent, since a door that swings shut can move someone who's standing still.
  if intent.is_walking() and memory.is_superseded() { memory.replace_with(so_far()) }
}

fn trouble_sleepers(seconds: F64) {
  if not @is_dark { return }
  micros = Size((seconds * 1e6).round().to_int_clamped())
  for sleeper, bed in @house.beds {
    if @sleepers[sleeper] == :awake { continue }
    @sleepers[sleeper] =
      @sleepers[sleeper].after(micros, @noisy_beds.has(bed), @house.share_room(@cell, bed))
    if @sleepers[sleeper] == :awake {
      complain(@house.room_at(bed).apartment else panic("a bed is in an apartment"))
      save()
    }
  }
}

// A door is locked when its neighbor wakes, or when the listener then leaves their apartment.
fn shut_locked_doors() {
  if not @open_doors.has_any(@locked_doors) { return }
  @open_doors = @open_doors.difference(@locked_doors)
  noises.make(:door_closing)
  save()
}

// Someone who has been woken bangs on the pipes, and is named on the screen for five seconds.
action complain(apartment: Text) {
  overlap if running

  @complaints.push(apartment)
  for _ in 0..4 {
    noises.make(:pipes)
    await sleep(300ms)
  }

  await sleep(3800ms)
  @complaints.retain(other => other != apartment)
}

fn explore() {
  (found_before, was_dark) = (@last_found, @is_dark)
  @notes.visit(@house, @cell)
  if was_dark and not @is_dark { end_the_power_cut() }
  save()
  if @last_found is some(player) and found_before != player { attention.greet(player) }
}

fn end_the_power_cut() {
  @sleepers = @sleepers.map(sleeper => sleeper.left_in_peace())
  @has_set_best = memory.offer_best(@house.number, @outcome)
}

pub fn arrivals_of(player: Player) -> List<Arrival> {
  @arrivals.filter(arrival => arrival.voice == :player(player))
}

fn swing_doors(seconds: F64) {
  for door in 0..@swings.size {
    change = (if @open_doors.has(door) { seconds } else { -seconds }) / swing_seconds
    @swings[door] = (@swings[door] + change).clamp(0.0, 1.0)
  }
}

pub fn turn(angle: F64) { @listener.turn(angle) }

pub fn use_door() {
  door = @door_in_reach?.door else return
  if @locked_doors.has(door) {
    noises.rattle()
    return
  }

  if @open_doors.has(door) {
    @open_doors.swap_remove(door)
    noises.make(:door_closing)
  } else {
    @open_doors.add(door)
    noises.make(:door_opening)
    if not @notes.is_complete() { @doors_tried.add(door) }
  }

  // A door that's shut for less than a frame is still a break.
  trouble_sleepers(0.0)
  memory.replace_with(so_far())
}
