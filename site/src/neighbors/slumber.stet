// How a neighbor is sleeping, and what wakes them.
import json { Json }

// It takes this many microseconds of being disturbed to wake someone.
const patience = 8_000_000

pub type Count = Int where 0 <= it < patience

pub type Sleep = snoring | stirring(Count) | awake
pub Sleep is Json

// How they're sleeping once this much more time has passed.
pub fn Sleep.after(self, micros: Size, is_disturbed: Bool, has_visitor: Bool) -> Sleep {
  spec unbroken = micros + if self is :stirring(so_far) { so_far } else { 0 }

  // A visitor wakes them, or eight seconds without a break, and nothing else. They then stay awake.
  claim (result == :awake)
    == (self == :awake or has_visitor or (is_disturbed and unbroken >= 8_000_000))

  // Until then they stir just while they're disturbed, so any break starts the count afresh.
  claim if result != :awake { (result == :snoring) == not is_disturbed }
  claim if result is :stirring(so_far) { so_far == unbroken }

  if has_visitor { return :awake }
  earlier = match self {
    :awake => return :awake
    :snoring => 0
    :stirring(count) => count
  }

  if not is_disturbed { return :snoring }
  :stirring(Count.of(earlier + micros) else return :awake)
}

pub fn Sleep.left_in_peace(self) -> Sleep {
  if self == :awake { :awake } else { :snoring }
}
