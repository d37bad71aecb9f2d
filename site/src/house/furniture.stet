// Decides what stands in each apartment. A cell gets at most one piece, against a wall and away
// from the doors, so there's always room to get past.
import ./building { Building, RoomKind }
import ./grid { Direction }

// The sizes are in meters.
pub table Piece | width: F64 | depth: F64 {
  sofa          | 1.6        | 0.6
  bookcase      | 1.2        | 0.3
  fireplace     | 1.3        | 0.2
  counter       | 1.7        | 0.5
  icebox        | 0.7        | 0.5
  bed           | 1.8        | 0.8
  dresser       | 1.1        | 0.45
}

table pieces_for(room: RoomKind) -> List<Piece> {
  :parlor             => [:sofa, :bookcase, :fireplace]
  :kitchen            => [:counter, :icebox, :counter]
  :bedroom            => [:bed, :dresser, :bookcase]
  :study              => [:bookcase, :dresser, :bookcase, :sofa]
  :hall or :stairwell => []
}

pub data Furnishing { piece: Piece, side: Direction }

pub fn in_cell(building: Building, cell: Size) -> Furnishing? {
  pieces = pieces_for(building.room_at(cell).kind)
  if pieces.is_empty() or building.layout.has_door(cell) or building.seats.has(cell) { return none }
  piece = if building.beds.has(cell) { Piece.bed } else { pieces[cell % pieces.size] }
  Furnishing { piece, side: try building.bare_walls(cell).first() }
}
