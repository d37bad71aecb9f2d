// A finished building: its layout, what its rooms are, and where the players and any sleepers are.
import ../music/player { Player }
import ./grid { Direction, Spot }
import ./layout { Layout }
import ./space { Point }

pub const house_count = 999

// Each house on the street has its own layout, which its number decides.
pub type HouseNumber = Int where 1 <= it <= house_count

pub type RoomKind = hall | stairwell | parlor | kitchen | bedroom | study

// `apartment` is the name on the door, such as "2B". Halls and stairwells have none.
pub data Room { kind: RoomKind, apartment: Text? = none }

// A door hangs in one side of a cell, and swings into that cell.
pub data Door { cell: Size, side: Direction }

// `beds` has the cells where neighbors are asleep, which they are only in a power cut.
pub data Building {
  number: HouseNumber,
  layout: Layout,
  rooms: List<Room>,
  doors: List<Door>,
  seats: [Size; 5],
  beds: List<Size> = [],
}
  where (every seat in seats { seat < layout.cells.size })
    and every bed in beds { bed < layout.cells.size }

pub fn Building.cell_ids(self) -> List<Size> { List.filled_by(@layout.cells.size, id => Size(id)) }
pub fn Building.door_ids(self) -> List<Size> { List.filled_by(@doors.size, id => Size(id)) }
pub fn Building.seat(self, player: Player) -> Size { @seats[Int(player)] }
pub fn Building.spot(self, cell: Size) -> Spot { @layout.cells[cell].spot }
pub fn Building.center(self, cell: Size) -> Point { space.center(@layout.cells[cell]) }
pub fn Building.room_at(self, cell: Size) -> read Room { @rooms[@layout.cells[cell].room] }

pub fn Building.share_room(self, one: Size, other: Size) -> Bool {
  @layout.cells[one].room == @layout.cells[other].room
}

// The sides of a cell that face the street.
pub fn Building.windows(self, cell: Size) -> List<Direction> {
  Direction.all.filter(side => not @spot(cell).toward(side).is_indoors())
}

// The sides of a cell that have neither a way through nor a window.
pub fn Building.bare_walls(self, cell: Size) -> List<Direction> {
  Direction.all.filter(side => @layout.exit(cell, side) is none and not @windows(cell).has(side))
}

pub fn Building.place_name(self, cell: Size) -> Text {
  (room, floor) = (@room_at(cell), @spot(cell).floor + 1)
  if room.apartment is some(apartment) { return "Apartment {apartment}, {room.kind.name}" }
  if room.kind == :hall { "Floor {floor}, hall" } else { "Stairs between {floor} and {floor + 1}" }
}

pub proof fn every_player_can_be_reached(building: Building, player: Player) {
  claim building.layout.is_walk(
    building.layout.walk_to(building.seat(player)),
    building.seat(player),
  )
}
