// The performance. The engine lives on the browser's audio thread, and this keeps its mix current.
import browser
import sound
import ../audio/engine { Engine, Mix }
import ../music/arranger
import ../music/conductor { SampleRate }
import ../play/mixer
import ./attention
import ./night
import ./noises
import ./screens
import ./settings

// A browser allows sound only after a click or a key press, so this is made then.
var audio: AudioContext? = none
var seconds = 0.0

// Why the sound didn't start, from then until it's playing.
pub type Trouble = connection | browser

pub var trouble: Trouble? = none

// Whether there's been a key, a click or a tap since the one that made `audio`.
var was_asked_again = false

live music = arranger.arrange(night.house.number)
pub live beats = @seconds * F64(@music.tempo) / 60.0

// The engine's clock corrects this, but the players go on moving even if there's no sound.
task keep_time {
  run while screens.current != :street

  var last_frame = await Window.next_frame()
  loop {
    now = await Window.next_frame()
    @seconds += (now - last_frame) / 1000.0
    last_frame = now
  }
}

// Starts the sound, tries it again, or resumes it if the browser has paused it, as for a phone
// call.
pub action wake() {
  restart if running

  @was_asked_again = @audio is not none
  if @audio is none and window.supports("AudioContext") {
    @audio = AudioContext(latency_hint: :balanced)
  }

  context = @audio else {
    @trouble = :browser
    return
  }

  if context.state != :running {
    await context.resume() catch _ {
      if context.state != :closed { @trouble = :browser }
    }
  }
}

task perform {
  run while @audio is not none and screens.current != :street
  restart on @audio, night.house.number

  context = @audio else return
  @trouble = await play(context)

  // A context never asks again for a script that it failed to load, so each try needs a new one.
  // The pause keeps a held key from making dozens a second.
  await sleep(300ms)
  await context.close() catch _ {}
  @audio = none
  if @was_asked_again { wake() }
}

// Returns only if the engine can't be started.
fn play(context: AudioContext) -> Trouble {
  if not context.supports("audioWorklet") { return :browser }
  rate = SampleRate.of(context.sample_rate.to_int_clamped()) else return :browser
  (score, sleepers) = (@music, night.sleepers.size)
  var (node, kept) = await sound.keep(
    context,
    () => Engine(score, rate, sleepers: sleepers),
    Engine.fill,
    channels: 2,
  ) else return :connection

  // It's too late for the noises that were made in the silence.
  if @trouble is not none { _ = noises.take_unplayed() }
  amplifier = GainNode(context, gain: 0)
  node.connect(amplifier)
  amplifier.connect(context.destination)

  // This is by the sound's own clock, so a swell waits for as long as the browser pauses the sound.
  var came_up_at: F64? = none
  loop {
    if context.state == :running { @trouble = none }
    gain = (F64(settings.volume) / 100.0).powi(2)
    amplifier.gain.set_target_at_time(gain, context.current_time, 0.05)
    came_up_at = if screens.current == :roof { came_up_at else context.current_time } else { none }
    mix = current_mix(came_up_at.map(then => context.current_time - then))
    effects = noises.take_unplayed()
    played = await kept.run((edit it) => {
      it.set_mix(mix)
      for effect in effects { it.play(effect) }
      it.seconds()
    })

    // The engine's clock moves in blocks, so following it exactly would make the picture jitter.
    if not @seconds.is_near(played, 0.06) { @seconds = played }
    await sleep(30ms)
  }
}

fn current_mix(seconds_on_the_roof: F64?) -> Mix {
  indoors = mixer.indoors(
    night.house,
    night.arrivals,
    night.listener,
    followed: attention.followed,
    sleepers: night.sleepers,
  )
  mixer.on_the_roof(indoors, seconds_on_the_roof else return indoors)
}
