// Turns a house number into a building, with the band in it.
import random
import ./apartments
import ./building { Building, HouseNumber }
import ./draft { Draft }
import ./grid
import ./halls

pub fn design(number: HouseNumber) -> Building {
  var draft = halls.lay_out(random.new(number))
  for id, room in copy draft.rooms {
    if room.kind == :hall { apartments.fill(edit draft, id) }
  }

  seats = seat_band(edit draft)
  Building { number, layout: draft.layout, rooms: draft.rooms, doors: draft.doors, seats }
}

// Every floor gets a player, and one of the lower floors gets two. No two share an apartment.
fn seat_band(edit draft: Draft) -> [Size; 5] {
  var floors = List.filled_by(grid.floor_count, floor => Int(floor))
  floors.push(draft.rng.below(grid.floor_count - 1))
  draft.rng.shuffle(edit floors)

  var seats: [Size; 5] = [0; 5], taken = List<Text?>()
  for player, floor in floors {
    free = rooms_on(draft, floor).filter(id => not taken.has(draft.rooms[id].apartment))
    room = draft.rng.choice(free) else panic("every floor has space for several apartments")
    taken.push(draft.rooms[room].apartment)
    seats[player] = furthest_from_doors(draft, room)
  }

  seats
}

// The rooms of all the apartments on a floor.
fn rooms_on(draft: Draft, floor: Int) -> List<Size> {
  var rooms = List<Size>()
  for cell in draft.layout.cells {
    is_private = draft.rooms[cell.room].apartment is not none
    if is_private and cell.spot.floor == floor and not rooms.has(cell.room) {
      rooms.push(cell.room)
    }
  }

  rooms
}

fn furthest_from_doors(draft: Draft, room: Size) -> Size {
  cells = draft.cells_of(room)
  doorways = cells.filter(cell => draft.layout.has_door(cell))
  cells.max_by(cell => doorways.map(doorway => steps_apart(draft, doorway, cell)).sorted())
    else panic("a room has cells")
}

fn steps_apart(draft: Draft, one: Size, other: Size) -> Int {
  (a, b) = (draft.layout.cells[one].spot, draft.layout.cells[other].spot)
  (a.x - b.x).abs() + (a.y - b.y).abs()
}
