// Says that a neighbor is stirring, or who has just been woken.
import ./neighbors
import ./night

pub view Warnings() {
  <div class="warnings" role="status">
    if night.sleepers.any(sleeper => sleeper is :stirring(_)) {
      <p>"Someone is stirring. Shut a door"</p>
    }
    for apartment in neighbors.complaints { <p class="woke">"You woke {apartment}"</p> }
  </div>
}
