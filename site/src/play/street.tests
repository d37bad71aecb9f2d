// Plays every house on the street, with its furniture, its doors and its acoustics.
import ../acoustics/hearing
import ../acoustics/transmission { Fabric }
import ../house/architect
import ../house/building { Building }
import ../music/player { Player }
import ./walker { Intent, Walker }

// Walks toward a player's high notes with its eyes shut, and opens any door that it's stopped by.
fn finds_by_ear(house: Building, player: Player) -> Bool {
  fabric = Fabric.of(house.layout)
  var walker = Walker(house), open_doors = Set<Size>()
  var arrivals = hearing.listen(house, fabric, open_doors, walker.cell)
  for _ in 0..1200 {
    if house.share_room(walker.cell, house.seat(player)) { return true }
    highs = arrivals.first_where(it => it.player == player and it.band == :high) else return false
    before = copy walker
    walker.heading = highs.heading(house, walker.feet)
    walker.advance(house, open_doors, Intent { forward: 1.0 }, 0.1)

    is_stopped = (walker.feet - before.feet).length() < 0.1
    if is_stopped and walker.door_in_reach(house) is some(nearby) { open_doors.add(nearby.door) }
    if is_stopped or walker.cell != before.cell {
      arrivals = hearing.listen(house, fabric, open_doors, walker.cell)
    }
  }

  false
}

test "in every house, following the highs leads to each player within two minutes" {
  set_time_limit(5m)
  player = each(Player.bass, Player.drums, Player.piano, Player.vibes, Player.sax)
  for number in 1..=999 { expect finds_by_ear(architect.design(number), player) }
}
