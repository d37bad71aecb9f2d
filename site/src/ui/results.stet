// The words for how a night went, which the street and the roof share.
import ./choice
import ./memory
import ./night

live best_here = memory.best_in(choice.house.number)

// It's no longer new once another tab has beaten it.
live is_best_new = night.so_far.has_set_best and @best_here == night.outcome

pub fn clock_text(seconds: Int) -> Text { "{seconds / 60}:{(seconds % 60).zero_pad(2)}" }

expect clock_text(605) == "10:05"

pub fn woken_text(woken: Int) -> Text {
  if woken == 0 { "nobody woken" } else { "{woken.with_noun("neighbor", "neighbors")} woken" }
}

pub view Best() {
  best = @best_here else return
  title = if @is_best_new { "A new best for this house" } else { "Best power cut here" }

  <p class="best">"{title}: {clock_text(best.seconds)} with {woken_text(best.woken)}."</p>
}
