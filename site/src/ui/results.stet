// The words for how a night went, which the street and the roof share.
import ./night

pub fn clock_text(seconds: Int) -> Text { "{seconds / 60}:{(seconds % 60).zero_pad(2)}" }

expect clock_text(605) == "10:05"

pub fn woken_text(woken: Int) -> Text {
  if woken == 0 { "nobody woken" } else { "{woken.with_noun("neighbor", "neighbors")} woken" }
}

pub view Best() {
  best = night.best else return
  title = if night.is_best_new { "A new best for this house" } else { "Best power cut here" }

  <p class="best">"{title}: {clock_text(best.seconds)} with {woken_text(best.woken)}."</p>
}
