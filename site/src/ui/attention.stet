// Which player the listener is listening for, and the greeting for one who's just been found.
import ../music/player { Player }
import ./night
import ./settings

pub var followed: Player? = none

pub live shows_hints = not settings.is_ears_only and not night.is_dark

// The player whose sound is shown as well as heard.
pub live hinted: Player? = if @shows_hints { @followed } else { none }

// Choosing the same player again goes back to hearing everyone.
pub fn follow(player: Player) {
  @followed = if @followed == player { none } else { player }
}

pub fn hear_everyone() { @followed = none }

// The player who was found last is named on the screen for as long as this runs.
pub action greet(newcomer: Player) {
  restart if running

  if @followed == newcomer { hear_everyone() }
  await sleep(5s)
}
