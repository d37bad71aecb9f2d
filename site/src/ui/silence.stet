// Says that the sound didn't start, on each screen that should have it.
import ./headphones { Trouble }

table advice(trouble: Trouble) -> Str {
  :connection => "There's no sound. Check your connection, then tap or press a key to try again."
  :browser    => "There's no sound, as this browser wouldn't start it. Tap or press a key to try again."
}

pub view Silence() {
  trouble = headphones.trouble else return

  <p class="silence" role="alert">{advice(trouble)}</p>
}
