// The cells and doors that the plan may draw.
import ../house/building { Building }

pub data Chart { cells: List<Size>, doors: List<Size> }

pub fn Chart.whole(building: Building) -> Chart {
  Chart { cells: building.cell_ids(), doors: building.door_ids() }
}

// A room is known as a whole once it's been entered, and halls and stairs only where they're
// walked.
pub fn Chart.explored(building: Building, visited: Set<Size>) -> Chart {
  claim every cell: Size {
    result.cells.has(cell)
      == (cell < building.layout.cells.size and has_been_to(building, visited, cell))
  }

  // A door is known from either side.
  claim every id: Size {
    result.doors.has(id)
      == (building.doors.get(id) is some(door)
        and (result.cells.has(door.cell)
          or (building.layout.exit(door.cell, door.side) is some(exit)
            and result.cells.has(exit.to))))
  }

  cells = building.cell_ids().filter(id => {
    is_private = building.room_at(id).apartment is not none
    visited.has(id) or (is_private and visited.any(other => building.share_room(id, other)))
  })

  doors = building.door_ids().filter(id => {
    door = building.doors[id]
    cells.has(door.cell)
      or (building.layout.exit(door.cell, door.side) is some(exit) and cells.has(exit.to))
  })

  Chart { cells, doors }
}

spec fn has_been_to(building: Building, visited: Set<Size>, cell: Size) -> Bool {
  room = building.layout.cells[cell].room
  if building.rooms[room].apartment is none { return visited.has(cell) }
  any other in visited { building.layout.cells.get(other)?.room == room }
}
