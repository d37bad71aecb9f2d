// The ending, where the whole band plays together with no walls in the way.
import ../music/player { Player }
import ./band
import ./lineup { Figure }
import ./night
import ./results { Best, clock_text, woken_text }
import ./skyline { Skyline }
import ./volume { Volume }

pub view Roof() {
  doors = night.doors_tried.size.with_noun("door", "doors")
  time = clock_text(night.outcome.seconds)

  <section class="outdoors">
    <svg
      viewBox="0 0 1600 900"
      preserveAspectRatio="xMidYMax meet"
      role="img"
      aria-label="The five players, together on the roof"
    >
      <Skyline/>
      <Terrace/>
      <Players/>
    </svg>
    <div class="ending" class.long={night.is_power_cut}>
      <h1>"All together now"</h1>
      <p>
        "You found the band at {night.house.number} Cadence Street in {time}, and opened {doors}."
      </p>
      if night.is_power_cut {
        <p>"It was a power cut, with {woken_text(night.outcome.woken)}."</p>
        <Best/>
      }
      <div class="row">
        <button
          class="primary"
          autofocus
          on.click={
            night.choose_power_cut(night.is_power_cut)
            night.choose_another_house()
            night.start_afresh()
          }
        >
          "Try another house"
        </button>
        <button on.click={night.go_in()}>"Go back inside"</button>
      </div>
      <div class="volume"><Volume/></div>
    </div>
  </section>
}

view Terrace() {
  <rect x="-800" y="745" width="3200" height="70" fill="#4a3038"/>
  <rect x="-800" y="735" width="3200" height="12" fill="#6a4a4a"/>
  <rect x="-800" y="810" width="3200" height="90" fill="#3a3140"/>
  <ellipse cx="800" cy="862" rx="740" ry="46" fill="#ffd596" opacity="0.16"/>
  <path d="M70 812V350Q800 470 1530 350V812" fill="none" stroke="#0b0c16" stroke-width="4"/>
  for bulb in 1..18 {
    along = F64(bulb) / 18.0
    <circle cx={70.0 + 1460.0 * along} cy={359.0 + 240.0 * along * (1.0 - along)} r="7"/>
  }
}

view Players() {
  for i, player in Player.all key i {
    <g transform="translate({240 + 285 * i} 862) scale(1.6)">
      <Figure player={player} beats={band.beats}/>
    </g>
  }
}
