// The Band Downstairs: find five musicians in a dark building, by ear.
import ./music/player { Player }
import ./ui/attention
import ./ui/controls
import ./ui/doors
import ./ui/headphones
import ./ui/lineup { Lineup }
import ./ui/night
import ./ui/plan { LargePlan, Plan }
import ./ui/roof { Roof }
import ./ui/screens
import ./ui/settings
import ./ui/silence { Silence }
import ./ui/stage { Stage }
import ./ui/street { Street }
import ./ui/volume { Volume }

// Any key or click brings back sound that the browser has paused, or that didn't start.
fn keep_playing() {
  if screens.current != :street { headphones.ask_for_sound() }
}

fn key_down(event: KeyEvent) {
  keep_playing()
  if screens.current != :indoors or event.in_text_field or event.ctrl or event.meta or event.alt {
    return
  }

  controls.key_down(event)
  if event.repeat { return }
  if event.code == "KeyE" { doors.work() }
  for i, player in Player.all {
    if is_number_key(event, i + 1) { attention.follow(player) }
  }
}

// The top row goes by place, to suit any layout. The number pad's places are the same whether Num
// Lock is on or off, but it's only on if they give digits without Shift.
fn is_number_key(event: KeyEvent, number: Int) -> Bool {
  event.code == "Digit{number}"
    or (event.code == "Numpad{number}" and event.key == "{number}" and not event.shift)
}

view Page() {
  <main
    class="dark"
    on.keydown={key_down(event)}
    on.keyup={controls.key_up(event)}
    on.pointerup={keep_playing()}
  >
    match screens.current {
      :street => <Street/>
      :indoors => <Indoors/>
      :roof => <Roof/>
    }
  </main>
}

view Indoors() {
  var is_plan_large = false

  // The street or the roof may have been scrolled.
  task show_the_picture { Window.scroll("html", 0, 0) }

  <Stage/>
  <Lineup/>
  <aside>
    <header>
      <h1>"{night.house.number} Cadence Street"</h1>
      <p role="status">"{night.notes.found.size} of 5 found"</p>
      <button class="show-plan" on.click={@is_plan_large = true}>"Show the plan"</button>
    </header>
    if @is_plan_large {
      <LargePlan on.close={@is_plan_large = false}/>
    } else {
      <Silence/>
      <Plan sheet={:tall}/>
    }
    <footer>
      // After a click, the arrows go on walking.
      <Volume on.click={Window.focus("stage")}/>
      <label>
        <input
          type="checkbox"
          role="switch"
          checked={settings.is_ears_only}
          on.change={settings.set_ears_only(checked)}
        />
        "Ears only"
      </label>
    </footer>
  </aside>
}
