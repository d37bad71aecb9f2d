// The Band Downstairs: find five musicians in a dark building, by ear.
import ./ui/band
import ./ui/controls
import ./ui/night
import ./ui/plan { Plan }
import ./ui/stage { Stage }
import ./ui/street { Street }

fn key_down(event: KeyEvent) {
  if night.phase != :indoors or event.in_text_field or event.ctrl or event.meta or event.alt {
    return
  }

  band.wake()
  controls.key_down(event)
  if event.code == "KeyE" and not event.repeat { night.use_door() }
}

view Page() {
  <main class="dark" on.keydown={key_down(event)} on.keyup={controls.key_up(event)}>
    match night.phase {
      :street => <Street/>
      :indoors => <Indoors/>
    }
  </main>
}

view Indoors() {
  <Stage/>
  <aside>
    <header>
      <h1>"{night.house.number} Cadence Street"</h1>
      <p role="status">"{night.notes.found.size} of 5 found"</p>
    </header>
    <Plan/>
    if band.is_unavailable { <p role="alert">"This browser wouldn't start the sound."</p> }
    <footer>
      <label>
        "Volume"
        <input
          type="range"
          min="0"
          max="100"
          step="5"
          value={band.volume}
          on.input={band.set_volume(value)}
        />
      </label>
    </footer>
  </aside>
}
