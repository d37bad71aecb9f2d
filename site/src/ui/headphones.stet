// Getting the browser's sound, and trying again if it doesn't start.
//
// A try begins at a press, and lasts until the band gives up on it. The next begins at once if
// there was another press meanwhile, and otherwise at the next press.
import browser

pub type Trouble = connection | browser

// Why the sound didn't start, from then until it's playing.
pub var trouble: Trouble? = none

// The present try. A browser allows sound only after a click or a key press, so it's made then.
pub var context: AudioContext? = none
var was_pressed_meanwhile = false

// Every key, click or tap comes here.
pub fn ask_for_sound() {
  if @context is some(context) {
    @was_pressed_meanwhile = true
    resume(context)
  } else {
    begin_a_try()
  }
}

fn begin_a_try() {
  @was_pressed_meanwhile = false
  if not window.supports("AudioContext") {
    @trouble = :browser
    return
  }

  opened = AudioContext(latency_hint: :balanced)
  @context = opened
  resume(opened)
}

// A context never asks again for a script that it failed to load, so each try needs a new one.
pub fn give_up_on(context: AudioContext, trouble: Trouble) {
  @trouble = trouble

  // The pause keeps a held key from making dozens of tries a second.
  await sleep(300ms)
  await context.close() catch _ {}
  @context = none
  if @was_pressed_meanwhile { begin_a_try() }
}

pub fn note_playing() { @trouble = none }

// The browser may pause the sound, as for a phone call.
action resume(context: AudioContext) {
  restart if running

  if context.state == :running { return }
  await context.resume() catch _ {
    if context.state != :closed { @trouble = :browser }
  }
}
