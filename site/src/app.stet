// The Band Downstairs: find five musicians in a dark building, by ear.
import ./ui/controls
import ./ui/night
import ./ui/plan { Plan }
import ./ui/stage { Stage }

fn key_down(event: KeyEvent) {
  if event.in_text_field or event.ctrl or event.meta or event.alt { return }
  controls.key_down(event)
  if event.code == "KeyE" and not event.repeat { night.use_door() }
}

view Page() {
  <main class="dark" on.keydown={key_down(event)} on.keyup={controls.key_up(event)}>
    <Stage/>
    <aside>
      <header>
        <h1>"{night.house.number} Cadence Street"</h1>
        <p role="status">"{night.notes.found.size} of 5 found"</p>
      </header>
      <Plan/>
    </aside>
  </main>
}
