// Everyone whose sound travels through the building.
import ../house/building { Building }
import ../music/player { Player }

// A sleeper has the number of their bed.
pub type Voice = player(Player) | sleeper(Size)

pub fn Voice.all_in(building: Building) -> List<Voice> {
  claim result.size == 5 + building.beds.size
  claim every player: Player { result[Int(player)] == :player(player) }
  claim every sleeper in 0..building.beds.size { result[5 + sleeper] == :sleeper(sleeper) }

  Player.all.map(player => Voice.player(player))
    + List.filled_by(building.beds.size, sleeper => Voice.sleeper(sleeper))
}

pub fn Voice.cell_in(self, building: Building) -> Size {
  match self {
    :player(player) => building.seat(player)
    :sleeper(sleeper) => building.beds[sleeper]
  }
}
