// What the listener has discovered so far.
import ../house/building { Building }
import ../music/player { Player }

pub type Notebook {
  pub readonly found: Set<Player> = Set(),
  pub readonly visited: Set<Size> = Set(),
}

pub fn Notebook.new() -> Notebook { Notebook {} }

pub fn Notebook.is_complete(self) -> Bool { Player.all.all(player => @found.has(player)) }

pub fn Notebook.visit(edit self, building: Building, cell: Size) {
  // A player is found by walking into their room and in no other way, and then stays found.
  claim every player: Player {
    @found.has(player)
      == ((old @found).has(player) or building.share_room(cell, building.seat(player)))
  }

  @visited.add(cell)
  for checked, player in Player.all {
    invariant every other: Player {
      @found.has(other)
        == ((old @found).has(other)
          or (Int(other) < checked and building.share_room(cell, building.seat(other))))
    }

    if building.share_room(cell, building.seat(player)) { @found.add(player) }
  }
}
