// The noises that the listener and the neighbors make, which wait here until they're played.
import ../audio/timbres { Effect }

const stride_meters = 1.1

var unplayed = Set<Effect>()
var meters_since_footstep = 0.0

pub fn make(noise: Effect) { @unplayed.add(noise) }

pub fn take_unplayed() -> Set<Effect> { replace(edit @unplayed, Set()) }

pub fn count_footsteps(meters: F64) {
  @meters_since_footstep += meters
  if @meters_since_footstep < stride_meters { return }
  @meters_since_footstep = 0.0
  make(:footstep)
}

// The handle of a locked door clacks several times, where a latch sounds once.
pub action rattle() {
  restart if running

  for _ in 0..4 {
    make(:handle)
    await sleep(90ms)
  }
}
