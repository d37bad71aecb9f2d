// The plan of the building, which marks the listener and each player they've found.
import widgets/dialog
import ../acoustics/transmission { Band }
import ../house/grid
import ../house/space
import ../music/player { Player }
import ../play/chart { Chart }
import ./attention
import ./blueprint { Sheet }
import ./controls
import ./headphones
import ./night
import ./silence { Silence }
import ./warnings { Warnings }

// The plan shows the routes from one player, but never from one who hasn't been found.
live traced: Player? = if night.is_dark {
  none
} else if attention.followed is some(player) and night.notes.found.has(player) {
  player
} else {
  night.last_found
}

live known = if night.is_dark {
  Chart.explored(night.house, night.notes.visited)
} else {
  Chart.whole(night.house)
}

// The legend and the button take about this many pixels from the plan's height.
const bar_height = 60

fn sheet_for_window() -> Sheet {
  (width, height) = Window.size()
  Sheet.all.max_by(sheet => min(F64(width) / sheet.width, F64(height - bar_height) / sheet.height))
    else panic("there are two sheets")
}

// The plan over the whole window, for one that's too small to read it beside the picture.
pub view LargePlan(on.close) {
  var sheet = sheet_for_window()

  task follow_the_window {
    loop {
      await Window.wait_for(["resize"])
      @sheet = sheet_for_window()
    }
  }

  <dialog.Dialog
    class="large-plan"
    aria-label="The plan"
    on.close={on.close()}
    on.click={on.close()}
    // A dialog keeps its keys and clicks from the page, which would otherwise see to these.
    on.keydown={headphones.ask_for_sound()}
    on.keyup={controls.key_up(event)}
    on.pointerup={headphones.ask_for_sound()}
  >
    <Silence/>
    <Plan sheet={@sheet}/>
    if night.is_power_cut { <div class="over-legend"><Warnings/></div> }
    <button on.click={on.close()}>"Close"</button>
  </dialog.Dialog>
}

pub view Plan(sheet: Sheet) {
  <svg
    class="plan"
    viewBox="0 0 {sheet.width} {sheet.height}"
    role="img"
    aria-label="A plan of the four floors"
  >
    <Floors sheet={sheet}/>
    if not night.is_dark {
      for bed in night.house.beds { <Bed at={sheet.mark_of(night.house, bed)}/> }
    }
    if @traced is some(player) { <Routes sheet={sheet} player={player}/> }
    for pin in sheet.pins(night.house, night.notes.found) { <Pin pin={pin}/> }

    // These go over the players' names, which are large enough to hide one.
    for door in @known.doors {
      if night.locked_doors.has(door) { <Padlock at={sheet.middle_of_door(night.house, door)}/> }
    }
    <You sheet={sheet}/>
  </svg>
  <div class="legend">
    if @traced is some(player) {
      <span>"From {player.person} to you:"</span>
      for pitch in Band.all {
        <span>
          <svg viewBox="0 0 22 8" width="22" stroke={player.color} aria-hidden="true">
            <path class="route {pitch.name}" d="M3 4h16"/>
          </svg>
          {pitch.label}
        </span>
      }
    } else {
      "Each player you find is marked here."
    }
  </div>
}

view Routes(sheet: Sheet, player: Player) {
  <g stroke={player.color}>
    for arrival in night.arrivals_of(player) key arrival.band {
      <path class="route {arrival.band.name}" d={sheet.route(night.house, arrival.cells)}/>
    }
  </g>
}

view Floors(sheet: Sheet) {
  for floor in 0..grid.floor_count {
    corner = sheet.mark(space.Point { x: -2.6, y: 5.0 }, floor)
    <path class="slab" class.current={floor == night.floor} d={sheet.slab(floor)}/>
    <text class="floor" class.current={floor == night.floor} x={corner.x} y={corner.y}>
      "{floor + 1}"
    </text>
  }
  <path class="halls" d={sheet.halls(night.house, @known.cells)}/>
  <path class="explored" d={sheet.explored(night.house, night.notes.visited)}/>
  <path
    class="walls"
    d={sheet.walls(night.house, @known.cells) + sheet.treads(night.house, @known.cells)}
  />
  for door in @known.doors {
    <path
      class="doorway"
      class.open={night.open_doors.has(door)}
      d={sheet.door(night.house, door)}
    />
  }
}

view Bed(at: blueprint.Mark) {
  <path class="bed" d="M{at.text()}m-8 5v-11h2v6h1v-3h3v3h1v-4h6q3 0 3 3v6h-2v-2h-12v2z"/>
}

view Padlock(at: blueprint.Mark) {
  <path
    class="padlock"
    d="M{at.text()}m-4 4v-6h1v-1a3 3 0 0 1 6 0v1h1v6zm2.4 -6h3.2v-1a1.6 1.6 0 0 0 -3.2 0z"
  />
}

view Pin(pin: blueprint.Pin) {
  <g class="pin" transform="translate({pin.at.text()})" fill={pin.player.color}>
    <circle class="halo" r="7"/>
    <circle r="5.5"/>
    <text x={pin.name.x - pin.at.x} y={pin.name.y - pin.at.y}>{pin.player.instrument}</text>
  </g>
}

view You(sheet: Sheet) {
  feet = night.listener.feet
  at = sheet.mark(feet, night.floor)
  beam = [-0.6, 0.0, 0.6].map(angle => {
    sheet.mark(feet + space.ahead(night.listener.heading + angle) * 3.0, night.floor).text()
  })

  <path class="beam" d="M{at.text()}L{beam.join("L")}Z"/>
  <circle class="you" cx={at.x} cy={at.y} r="4"/>
}
