// The first screen, which looks up at the house from the street.
import icons { Icon }
import ../music/player { Player }
import ../play/notebook { Notebook }
import ./choice
import ./headphones
import ./results { Best }
import ./screens
import ./skyline { Skyline }

fn start_afresh() {
  headphones.ask_for_sound()
  screens.start_afresh()
}

fn carry_on() {
  headphones.ask_for_sound()
  screens.carry_on()
}

pub view Street() {
  <section class="outdoors">
    <svg viewBox="0 0 1600 900" preserveAspectRatio="xMaxYMax slice" aria-hidden="true">
      <Skyline/>
      <Facade/>
    </svg>
    <div class="welcome">
      <p class="when">"2 a.m., {choice.house.number} Cadence Street"</p>
      <h1>"The Band Downstairs"</h1>
      <p class="about">
        "Five musicians are playing one tune, in five different rooms. Walk the dark halls and find them by ear."
      </p>
      <p class="tip">
        "Low notes come straight through the floors. High notes have to take the stairs, as you do, so follow those."
      </p>
      <PowerCut/>
      <Best/>
      if screens.remembered is some(kept) {
        found = Notebook.retrace(choice.house, kept.visited).found.size
        kind = if kept.is_power_cut() { "in a power cut" } else { "on an ordinary night" }
        <p class="so-far">
          <Icon name={icons.headphones}/>
          "{found} of 5 found {kind}. Put on headphones to go back in."
        </p>
      }
      <div class="row">
        // It's the same button on every street, since a new one would take the focus.
        <button
          class="primary"
          autofocus
          on.click={if screens.remembered is none { start_afresh() } else { carry_on() }}
        >
          if screens.remembered is none {
            <Icon name={icons.headphones}/>"Put on headphones and go in"
          } else {
            "Carry on"
          }
        </button>
        if screens.remembered is not none {
          <button on.click={start_afresh()}>"Start again"</button>
        }
      </div>
      <button class="link" on.click={choice.pick_another_house()}>"Try another house"</button>
    </div>
  </section>
}

view PowerCut() {
  <div class="power-cut">
    <label>
      <input
        type="checkbox"
        role="switch"
        aria-describedby="about-power-cut"
        checked={choice.wants_power_cut}
        on.change={choice.set_power_cut(checked)}
      />
      "Power cut"
    </label>
    <p id="about-power-cut">
      "No lamps, no hints, and three neighbors asleep. Shut the players' doors behind you, and keep out where you hear snoring."
    </p>
  </div>
}

// The column and the row of each player's window. They give nothing away about the real rooms.
const lit_windows = [(0, 3), (4, 2), (1, 1), (2, 2), (3, 0)]

view Facade() {
  <g transform="translate(990 230)">
    <path fill="#1c1622" d="M60 0v-60h44v60M150 0v-34h6v-66l40 -26l40 26v66h6v34"/>
    <rect width="520" height="640" fill="#37242c"/>
    <path
      fill="#54393c"
      d="M-18 -14h556v16h-10v16h-536v-16h-10zM0 166h520v7h-520zM0 316h520v7h-520zM0 466h520v10h-520z"
    />
    for row in 0..4 {
      for column in 0..5 {
        if (column, row) != (2, 3) { <Pane column={column} row={row}/> }
      }
    }
    <path fill="#1f4a48" stroke="#54393c" stroke-width="8" d="M218 640v-100h84v100M260 540v100"/>
    <path fill="#f3cf8a" stroke="#54393c" stroke-width="8" d="M218 540a42 46 0 0 1 84 0z"/>
    <text x="260" y="530">"{choice.house.number}"</text>
  </g>
  <rect y="868" width="1600" height="32" fill="#090a12"/>
}

view Pane(column: Int, row: Int) {
  <g transform="translate({68 + column * 96} {95 + row * 150})">
    if lit_windows.find((column, row)) is some(seat) {
      color = Player.all[seat].color
      <circle class="wave" r="40" stroke={color} style.animation-delay="{-700 * seat}ms"/>
      <rect x="-27" y="-46" width="54" height="92" fill={color}/>
    } else {
      <rect x="-27" y="-46" width="54" height="92" fill="#141a33"/>
    }
    <path d="M0 -46v92M-27 -12h54" stroke="#2a1c24" stroke-width="4"/>
    <path d="M-33 49h66M-31 -50h62" stroke="#54393c" stroke-width="7"/>
  </g>
}
