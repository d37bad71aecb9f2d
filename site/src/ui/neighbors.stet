// What the neighbors do in a power cut: they stir, wake, complain and lock up.
import ../neighbors/disturbance
import ./memory
import ./night
import ./noises

// The apartments of those who have just been woken.
pub var complaints = List<Text>()

live noisy_beds = night.house.beds.filter(bed => {
  disturbance.is_disturbed(night.house, night.fabric, night.open_doors, bed)
})

// Each sleeper puts up with the band, or with a visitor, for this much longer.
pub fn trouble(seconds: F64) {
  if not night.is_dark { return }
  micros = Size((seconds * 1e6).round().to_int_clamped())
  for sleeper, bed in night.house.beds {
    before = night.sleepers[sleeper]
    after = before.after(micros, @noisy_beds.has(bed), night.house.share_room(night.cell, bed))
    if after == before { continue }
    night.note_sleep(sleeper, after)
    if after == :awake {
      complain(night.house.room_at(bed).apartment else panic("a bed is in an apartment"))
      memory.save_if_ours(night.so_far)
    }
  }
}

pub fn leave_in_peace() {
  for sleeper, state in night.sleepers { night.note_sleep(sleeper, state.left_in_peace()) }
}

// A door is locked when its neighbor wakes, or when the listener then leaves their apartment.
pub fn lock_up() {
  if not night.open_doors.has_any(night.locked_doors) { return }
  night.shut_locked_doors()
  noises.make(:door_closing)
  memory.save_if_ours(night.so_far)
}

// Someone who has been woken bangs on the pipes, and is named on the screen for five seconds.
action complain(apartment: Text) {
  overlap if running

  @complaints.push(apartment)
  for _ in 0..4 {
    noises.make(:pipes)
    await sleep(300ms)
  }

  await sleep(3800ms)
  @complaints.retain(other => other != apartment)
}

pub fn drop_complaints() {
  complain.stop()
  @complaints = []
}
