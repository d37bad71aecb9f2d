// Decides where the neighbors sleep in a power cut.
import random
import ../acoustics/transmission { Fabric }
import ../house/building { Building }
import ../house/furniture
import ./disturbance

const sleeper_count = 3

// A cell that could have a bed, and what the highs lose on the way there from an open apartment.
data Berth { cell: Size, loss: Int }

// The same house, with its sleepers. Each is as far from the band as their room allows, while still
// in earshot.
pub fn made_up(building: Building) -> Building {
  var rng = random.new(building.number), berths = in_earshot(building), beds = List<Size>()
  rng.shuffle(edit berths)
  for _ in 0..sleeper_count {
    chosen = berths.min_by(it => building.room_at(it.cell).kind != :parlor)
      else panic("three floors have a neighbor in earshot")
    bed = berths.filter(it => building.share_room(it.cell, chosen.cell)).max_by(it => it.loss)
      else panic("a cell is in its own room")
    beds.push(bed.cell)
    berths.retain(it => building.spot(it.cell).floor != building.spot(bed.cell).floor)
  }

  Building { ..building, beds }
}

// Wherever someone would be disturbed if just one player's apartment were left open.
fn in_earshot(building: Building) -> List<Berth> {
  (fabric, cells) = (Fabric.of(building.layout), spare_cells(building))
  var berths = List<Berth>()
  for seat in building.seats {
    // A route loses as much one way as the other, so one search serves all the cells.
    for i, route in fabric.network(doors_around(building, seat), :high).best_routes(cells, seat) {
      if route is some(it) and it.loss < disturbance.bearable_loss {
        berths.push(Berth { cell: cells[i], loss: it.loss })
      }
    }
  }

  berths
}

// A bed takes the place of a piece of furniture, in an apartment with no player.
fn spare_cells(building: Building) -> List<Size> {
  taken = building.seats.map(seat => building.room_at(seat).apartment)
  building.cell_ids().filter(cell => {
    not taken.has(building.room_at(cell).apartment)
      and furniture.in_cell(building, cell) is not none
  })
}

// All the doors of the apartment that a cell is in.
fn doors_around(building: Building, cell: Size) -> Set<Size> {
  var doors = Set<Size>()
  for id, door in building.doors {
    if building.room_at(door.cell).apartment == building.room_at(cell).apartment { doors.add(id) }
  }

  doors
}
