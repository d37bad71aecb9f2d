// The keys and buttons that are held, and what they ask the listener to do.
import icons { Icon }
import ../play/walker { Intent }

table Move   | intent: Intent {
  forward    | Intent { forward: 1.0 }
  back       | Intent { forward: -1.0 }
  step_left  | Intent { sideways: -1.0 }
  step_right | Intent { sideways: 1.0 }
  turn_left  | Intent { turn: -1.0 }
  turn_right | Intent { turn: 1.0 }
}

// These are the keys' places, so they work on any keyboard layout.
table move_of(code: Str) -> Move? {
  "ArrowUp" or "KeyW"   => :forward
  "ArrowDown" or "KeyS" => :back
  "ArrowLeft"           => :turn_left
  "ArrowRight"          => :turn_right
  "KeyA"                => :step_left
  "KeyD"                => :step_right
  else                  => none
}

type Holder = key(Text) | pointer(Int)

var held = Map<Holder, Move>()

pub fn intent() -> Intent {
  var total = Intent {}
  for move in Set.of(@held.values()) { total = total + move.intent }
  total
}

pub fn key_down(event: KeyEvent) {
  move = move_of(event.code) else return
  event.prevent_default()
  @held[:key(event.code)] = move
}

pub fn key_up(event: KeyEvent) {
  // A Mac doesn't report the keys that were let go while Command was down.
  if event.key == "Meta" { let_go() } else { @held.swap_remove(:key(event.code)) }
}

pub fn let_go() { @held = Map() }

// A key that's let go in another window, or on another page before Back, is never reported.
task release_on_blur {
  loop {
    await Window.wait_for(["blur", "pagehide"])
    let_go()
  }
}

// Arrows to hold with a finger or the mouse.
pub view Pad() {
  <div class="pad">
    <PadButton move={:forward} label="Walk forward"/>
    <PadButton move={:turn_left} label="Turn left"/>
    <PadButton move={:back} label="Walk back"/>
    <PadButton move={:turn_right} label="Turn right"/>
  </div>
}

view PadButton(move: Move, label: Str) {
  <button
    class="plain {move.name}"
    aria-label={label}
    tabindex="-1"
    on.pointerdown={if event.button == 0 { @held[:pointer(event.id)] = move }}
    // With this handler, the button hears the pointer come up even after it has slid off.
    on.pointermove={}
    on.pointerup={@held.swap_remove(:pointer(event.id))}
    on.pointercancel={@held.swap_remove(:pointer(event.id))}
    on.contextmenu.prevent={}
  >
    <Icon name={icons.chevron_up}/>
  </button>
}
