// The keys that are held, and what they ask the listener to do.
import ../play/walker { Intent }

table Move   | intent: Intent {
  forward    | Intent { forward: 1.0 }
  back       | Intent { forward: -1.0 }
  step_left  | Intent { sideways: -1.0 }
  step_right | Intent { sideways: 1.0 }
  turn_left  | Intent { turn: -1.0 }
  turn_right | Intent { turn: 1.0 }
}

// These are the keys' places, so they work on any keyboard layout.
table move_of(code: Str) -> Move? {
  "ArrowUp" or "KeyW"   => :forward
  "ArrowDown" or "KeyS" => :back
  "ArrowLeft"           => :turn_left
  "ArrowRight"          => :turn_right
  "KeyA"                => :step_left
  "KeyD"                => :step_right
  else                  => none
}

var held = Set<Move>()

pub fn intent() -> Intent {
  var total = Intent {}
  for move in @held { total = total + move.intent }
  total
}

pub fn key_down(event: KeyEvent) {
  move = move_of(event.code) else return
  event.prevent_default()
  @held.add(move)
}

pub fn key_up(event: KeyEvent) {
  if move_of(event.code) is some(move) { @held.swap_remove(move) }
}

// A key that's let go in another window is never reported.
task release_keys {
  loop {
    await Window.wait_for(["blur"])
    @held = Set()
  }
}
