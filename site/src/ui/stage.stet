// The view through the listener's eyes.
import browser
import ../house/space
import ../play/walker { NearbyDoor }
import ../scene/camera { Camera }
import ../scene/painter { Shot }
import ../scene/scenery
import ../scene/traces
import ./attention
import ./band
import ./controls
import ./doors
import ./headphones
import ./night
import ./readout { Readout }
import ./roof
import ./walking
import ./warnings { Warnings }

const eye_height = 1.55

live dressing = scenery.dress(night.house)

fn animate(canvas: HTMLCanvasElement) {
  pen = canvas.get_context("2d") else return
  controls.let_go()
  var last_frame = await Window.next_frame()
  loop {
    now = await Window.next_frame()

    // A hidden tab gets no frames, so a long gap counts as a short one.
    seconds = min(now - last_frame, 125.0) / 1000.0
    walking.advance(controls.intent(), seconds)
    last_frame = now
    fit(canvas)
    painter.paint(pen, night.house, @dressing, shot(F64(canvas.width), F64(canvas.height)))
  }
}

// A very sharp screen gets fewer pixels than it has, which keeps the frame rate up.
fn fit(canvas: HTMLCanvasElement) {
  (wide, high) = (F64(canvas.client_width), F64(canvas.client_height))
  sharpness = min(window.device_pixel_ratio, min(2.0, 1800.0 / max(wide, 1.0)))
  (width, height) = ((wide * sharpness).to_int_clamped(1), (high * sharpness).to_int_clamped(1))
  if canvas.width != width { canvas.width = width }
  if canvas.height != height { canvas.height = height }
}

fn shot(width: F64, height: F64) -> Shot {
  listener = night.listener
  eye = listener.feet + space.up(eye_height)
  hinted = attention.hinted.map(player => night.arrivals_of(player)) else []
  Shot {
    camera: Camera {
      eye,
      forward: space.ahead(listener.heading),
      tilt: listener.tilt - 0.08,
      width,
      height,
    },
    cell: listener.cell,
    swings: doors.swings,
    beats: band.beats,
    traces: hinted.flat_map(arrival => traces.of(night.house, arrival, band.beats)),
    is_dark: night.is_dark,
    found: night.notes.found,
    sleepers: night.sleepers,
  }
}

pub view Stage() {
  <section class="stage" id="stage" tabindex="-1">
    <Picture/>
    <header class.under-silence={headphones.trouble is not none}>
      <p class="place" aria-live="polite">{night.house.place_name(night.cell)}</p>
      if attention.hinted is some(player) {
        <Readout player={player}/>
      } else if night.last_found is none {
        <Tips/>
      }
      <Greeting/>
      if night.is_power_cut { <div class="under-greeting"><Warnings/></div> }
    </header>
    if night.notes.is_complete() {
      <button class="primary encore" on.click={roof.go_up(event)}>
        "That's all five. Go up to the roof"
      </button>
    }
    if doors.in_reach is some(nearby) { <DoorButton nearby={nearby}/> }
    <controls.Pad/>
  </section>
}

// Dragging right across the picture turns the listener this far.
const radians_across = 3.2

view Picture() {
  var dragging: Int? = none

  <canvas
    role="img"
    aria-label="What you see"
    on.mount={await animate(element)}
    on.pointerdown={if event.button == 0 { @dragging = event.id }}
    on.pointermove={
      if @dragging == event.id { walking.turn(event.dx / event.width * radians_across) }
    }
    on.pointerup={if @dragging == event.id { @dragging = none }}
    on.pointercancel={@dragging = none}
  ></canvas>
}

view Greeting() {
  <div class="greeting" role="status">
    if attention.greet.running and night.last_found is some(player) {
      <p style.color={player.color}>
        "You found {player.person}, on the {player.instrument.lower_ascii()}"
      </p>
    }
  </div>
}

view Tips() {
  <div class="tips">
    <p class="keys">"Walk with the arrows or " <kbd>"WASD"</kbd> ", and drag to look round."</p>
    <p>
      "Choose a player below"
      <span class="keys">", or press " <kbd>"1"</kbd> " to " <kbd>"5"</kbd> ","</span>
      " to pick out their sound."
    </p>
  </div>
}

// A door that's out of sight is named by its side, since there may be one on each.
table whereabouts(degrees: Int) -> Str {
  -45..=45   => ""
  46..=135   => " on your right"
  -135..=-46 => " on your left"
  else       => " behind you"
}

view DoorButton(nearby: NearbyDoor) {
  words = if night.locked_doors.has(nearby.door) {
    "Locked"
  } else if night.open_doors.has(nearby.door) {
    "Close the door"
  } else {
    "Open the door"
  }

  <button class="door" on.click={doors.work()}>
    "{words}{whereabouts(nearby.bearing.to_degrees().to_int_clamped())}"
    <kbd aria-hidden="true">"E"</kbd>
  </button>
}
