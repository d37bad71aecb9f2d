// A building that's still being laid out.
import random
import ./building { Door, Room }
import ./grid { Direction }
import ./layout { Cell, Layout }

pub data Draft { layout: Layout, rooms: List<Room>, doors: List<Door> = [], rng: random.Rng }

pub fn Draft.add_room(edit self, room: Room) -> Size {
  @rooms.push(room)
  @rooms.size - 1
}

// Carries the room of `from` one cell further. If that cell is there already, the two are joined.
pub fn Draft.extend(edit self, from: Size, side: Direction) -> Size {
  here = @layout.cells[from]
  spot = here.spot.toward(side)
  next = @layout.cell_at(spot) else return @layout.dig(from, side, Cell { spot, room: here.room })
  if @layout.exit(from, side) is none { @layout.join(from, side, next) }
  next
}

// Digs a cell of `room` behind a new door.
pub fn Draft.dig_through_door(edit self, from: Size, side: Direction, room: Size) -> Size {
  spot = @layout.cells[from].spot.toward(side)
  cell = @layout.dig(from, side, Cell { spot, room }, door: @doors.size)
  @doors.push(Door { cell, side: side.opposite() })
  cell
}

// Puts a door in the wall between two cells.
pub fn Draft.hang_door(edit self, cell: Size, side: Direction, beyond: Size) {
  @layout.join(cell, side, beyond, door: @doors.size)
  @doors.push(Door { cell, side })
}

pub fn Draft.cells_of(self, room: Size) -> List<Size> {
  var ids = List<Size>()
  for id, cell in @layout.cells {
    if cell.room == room { ids.push(id) }
  }

  ids
}
