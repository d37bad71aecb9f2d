// The Volume slider, which is on each screen that has sound.
import ./headphones
import ./settings

pub view Volume(...input) {
  <label>
    "Volume"
    <input
      type="range"
      min="0"
      max="100"
      step="5"
      value={settings.volume}
      on.input={settings.set_volume(value)}
      // The arrows work the slider for someone who tabs to it, so the page doesn't hear them.
      on.keydown={
        headphones.ask_for_sound()
        if event.key.starts_with("Arrow") { event.stop_propagation() }
      }
      ...
    />
  </label>
}
