// Working the doors, and how they swing.
import ./memory
import ./neighbors
import ./night
import ./noises

const swing_seconds = 0.45

// How far each door has swung, from 0 to 1.
pub var swings = List<F64>()

pub live in_reach = night.listener.door_in_reach(night.house)

// Puts every door where the night has it, without a swing.
pub fn settle() {
  @swings = night.house.door_ids().map(door => if night.open_doors.has(door) { 1.0 } else { 0.0 })
}

pub fn swing(seconds: F64) {
  open_doors = night.open_doors
  for door in 0..@swings.size {
    change = (if open_doors.has(door) { seconds } else { -seconds }) / swing_seconds
    @swings[door] = (@swings[door] + change).clamp(0.0, 1.0)
  }
}

pub fn work() {
  door = @in_reach?.door else return
  if night.locked_doors.has(door) {
    noises.rattle()
    return
  }

  if night.open_doors.has(door) {
    night.shut_door(door)
    noises.make(:door_closing)
  } else {
    night.open_door(door)
    noises.make(:door_opening)
  }

  // A door that's shut for less than a frame is still a break.
  neighbors.trouble(0.0)
  memory.take_over(night.so_far)
}
