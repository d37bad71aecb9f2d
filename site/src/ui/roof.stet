// The ending, where the whole band plays together with no walls in the way.
import ../music/player { Player }
import ./band
import ./lineup { Figure }
import ./night
import ./results { Best, clock_text, woken_text }
import ./screens
import ./silence { Silence }
import ./skyline { Skyline }
import ./volume { Volume }

// Where the way up was just pressed, in pixels from the window's corner.
var pressed_spot: (F64, F64)? = none

pub fn go_up(press: PointerEvent) {
  screens.go_to_the_roof()

  // A click that comes from a key has no count, and no spot.
  if press.click_count > 0 { shield(press.client_x, press.client_y) }
}

// Any of the roof's controls may be drawn under that press, so its spot is covered for a second.
action shield(x: F64, y: F64) {
  restart if running

  @pressed_spot = (x, y)
  await sleep(1s)
  @pressed_spot = none
}

pub view Roof() {
  doors = night.so_far.doors_tried.size.with_noun("door", "doors")
  time = clock_text(night.outcome.seconds)

  <section class="outdoors">
    <svg
      viewBox="0 0 1600 900"
      preserveAspectRatio="xMidYMax meet"
      role="img"
      aria-label="The five players, together on the roof"
    >
      <Skyline/>
      <Terrace/>
      <Players/>
    </svg>
    <div class="ending" class.long={night.is_power_cut}>
      // With the focus here, the key that led up neither presses a button nor scrolls.
      <h1 tabindex="-1" autofocus on.keydown.space.prevent={}>"All together now"</h1>
      <p>
        "You found the band at {night.house.number} Cadence Street in {time}, and opened {doors}."
      </p>
      if night.is_power_cut {
        <p>"It was a power cut, with {woken_text(night.outcome.woken)}."</p>
        <Best/>
      }
      <div class="row">
        <button class="primary" on.click={screens.start_in_another_house()}>
          "Try another house"
        </button>
        <button on.click={screens.go_indoors()}>"Go back inside"</button>
      </div>
      <div class="volume"><Volume/></div>
    </div>
    <Silence/>
    if @pressed_spot is some((x, y)) {
      <div class="shield" style.left="{x}px" style.top="{y}px" on.pointerdown={shield(x, y)}></div>
    }
  </section>
}

view Terrace() {
  <rect x="-800" y="745" width="3200" height="70" fill="#4a3038"/>
  <rect x="-800" y="735" width="3200" height="12" fill="#6a4a4a"/>
  <rect x="-800" y="810" width="3200" height="90" fill="#3a3140"/>
  <ellipse cx="800" cy="862" rx="740" ry="46" fill="#ffd596" opacity="0.16"/>
  <path d="M70 812V350Q800 470 1530 350V812" fill="none" stroke="#0b0c16" stroke-width="4"/>
  for bulb in 1..18 {
    along = F64(bulb) / 18.0
    <circle cx={70.0 + 1460.0 * along} cy={359.0 + 240.0 * along * (1.0 - along)} r="7"/>
  }
}

view Players() {
  for i, player in Player.all key i {
    <g transform="translate({240 + 285 * i} 862) scale(1.6)">
      <Figure player={player} beats={band.beats}/>
    </g>
  }
}
