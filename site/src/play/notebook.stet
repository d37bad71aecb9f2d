// What the listener has discovered so far.
import ../house/building { Building }
import ../music/player { Player }

pub type Notebook {
  pub readonly found: Set<Player> = Set(),
  pub readonly visited: Set<Size> = Set(),
}

pub fn Notebook.new() -> Notebook { Notebook {} }

pub fn Notebook.is_complete(self) -> Bool { Player.all.all(player => @found.has(player)) }

pub fn Notebook.visit(edit self, building: Building, cell: Size) {
  // A player is found by walking into their room and in no other way, and then stays found.
  claim every player: Player {
    @found.has(player)
      == ((old @found).has(player) or building.share_room(cell, building.seat(player)))
  }

  claim every other: Size {
    @visited.has(other) == ((old @visited).has(other) or other == cell)
  }

  @visited.add(cell)
  for checked, player in Player.all {
    invariant every other: Player {
      @found.has(other)
        == ((old @found).has(other)
          or (Int(other) < checked and building.share_room(cell, building.seat(other))))
    }

    if building.share_room(cell, building.seat(player)) { @found.add(player) }
  }
}

// The notebook of someone who has been to these cells, in this order.
pub fn Notebook.retrace(building: Building, cells: [Size]) -> Notebook {
  claim every cell: Size { result.visited.has(cell) == cells.has(cell) }
  claim every player: Player {
    result.found.has(player)
      == any cell in cells { building.share_room(cell, building.seat(player)) }
  }

  var notes = Notebook()
  for cell in cells { notes.visit(building, cell) }
  notes
}
