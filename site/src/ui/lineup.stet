// A card for each player. Choosing one brings them forward in the mix.
import ../music/player { Player }
import ../scene/figures
import ./attention
import ./night

// A meter is empty at this loss, in tenths of a decibel.
const faintest = 600

pub view Lineup() {
  <div class="lineup" role="group" aria-label="Listen for one player">
    for player in Player.all { <Card player={player}/> }
  </div>
}

view Card(player: Player) {
  is_found = night.notes.found.has(player)

  <button
    class="plain"
    class.found={is_found}
    style.color={player.color}
    aria-pressed={attention.followed == player}
    on.click={attention.follow(player)}
  >
    <svg viewBox="-92 -196 184 204" aria-hidden="true"><Figure player={player} beats={0.0}/></svg>
    <strong>{player.instrument}</strong>
    <small>
      if is_found and night.house.room_at(night.house.seat(player)).apartment is some(apartment) {
        "{player.person}, {apartment}"
      } else {
        "Not found"
      }
    </small>
    if attention.shows_hints { <Meters player={player}/> }
  </button>
}

view Meters(player: Player) {
  <span class="meters" aria-hidden="true">
    for arrival in night.arrivals_of(player) key arrival.band {
      <i style.width="{max(100 - arrival.loss * 100 / faintest, 2)}%"></i>
    }
  </span>
}

pub view Figure(player: Player, beats: F64) {
  <g stroke-linecap="round" stroke-linejoin="round">
    for i, shape in figures.figure(player, beats) key i {
      if shape.width is some(width) {
        <path d={shape.path} fill="none" stroke={shape.color} stroke-width={width}/>
      } else {
        <path d={shape.path} fill={shape.color}/>
      }
    }
  </g>
}
