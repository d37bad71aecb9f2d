// The performance. The engine lives on the browser's audio thread, and this keeps its mix current.
import browser
import sound
import worker { Kept }
import ../audio/engine { Engine, Mix }
import ../music/arranger
import ../music/conductor { SampleRate }
import ../play/mixer
import ./attention
import ./headphones { Trouble }
import ./night
import ./noises
import ./screens
import ./settings

var seconds = 0.0

live music = arranger.arrange(night.house.number)
pub live beats = @seconds * F64(@music.tempo) / 60.0

// The engine's clock corrects this, but the players go on moving even if there's no sound.
task keep_time {
  run while screens.current != :street

  var last_frame = await Window.next_frame()
  loop {
    now = await Window.next_frame()
    @seconds += (now - last_frame) / 1000.0
    last_frame = now
  }
}

task perform {
  run while headphones.context is not none and screens.current != :street
  restart on headphones.context, night.house.number

  context = headphones.context else return
  var (node, kept) = await start_engine(context) catch trouble {
    await headphones.give_up_on(context, trouble)
    return
  }

  // It's too late for the noises that were made in the silence.
  if headphones.trouble is not none { _ = noises.take_unplayed() }
  await keep_mixing(context, node, edit kept)
}

fn start_engine(context: AudioContext) -> (AudioNode, Kept<Engine>) {
  if not context.supports("audioWorklet") { fail Trouble.browser }
  rate = SampleRate.of(context.sample_rate.to_int_clamped()) else fail Trouble.browser
  (score, sleepers) = (@music, night.sleepers.size)
  await sound.keep(context, () => Engine(score, rate, sleepers: sleepers), Engine.fill, channels: 2)
    else fail Trouble.connection
}

// This goes on until its task is stopped.
fn keep_mixing(context: AudioContext, node: AudioNode, edit kept: Kept<Engine>) {
  amplifier = GainNode(context, gain: 0)
  node.connect(amplifier)
  amplifier.connect(context.destination)

  // This is by the sound's own clock, so a swell waits for as long as the browser pauses the sound.
  var came_up_at: F64? = none
  loop {
    if context.state == :running { headphones.note_playing() }
    gain = (F64(settings.volume) / 100.0).powi(2)
    amplifier.gain.set_target_at_time(gain, context.current_time, 0.05)
    came_up_at = if screens.current == :roof { came_up_at else context.current_time } else { none }
    mix = current_mix(came_up_at.map(then => context.current_time - then))
    effects = noises.take_unplayed()
    played = await kept.run((edit it) => {
      it.set_mix(mix)
      for effect in effects { it.play(effect) }
      it.seconds()
    })

    // The engine's clock moves in blocks, so following it exactly would make the picture jitter.
    if not @seconds.is_near(played, 0.06) { @seconds = played }
    await sleep(30ms)
  }
}

fn current_mix(seconds_on_the_roof: F64?) -> Mix {
  indoors = mixer.indoors(
    night.house,
    night.arrivals,
    night.listener,
    followed: attention.followed,
    sleepers: night.sleepers,
  )
  mixer.on_the_roof(indoors, seconds_on_the_roof else return indoors)
}
