// How far a night has got. The page plays on this, and stores it to carry on after a reload.
import json { Json }
import math { pi }
import ../house/building { Building, HouseNumber }
import ../house/grid { Direction }
import ../house/space { Point }
import ../neighbors/slumber { Sleep }
import ./obstacles
import ./walker { Walker }

// Where the listener stands and faces. Their height and their gaze follow from the floor.
pub data Stance { cell: Size, x: F64, y: F64, heading: F64 } where -pi <= heading <= pi

pub fn Stance.of(listener: Walker) -> Stance {
  Stance { cell: listener.cell, x: listener.feet.x, y: listener.feet.y, heading: listener.heading }
}

pub fn Stance.walker(self, building: Building) -> Walker {
  feet = space.on_floor(building.layout.cells[@cell], Point { x: @x, y: @y })
  Walker { cell: @cell, feet, heading: @heading }
}

// In meters. Someone who has just cut a corner may be a little way out of their cell, and a door
// that has just shut on them hasn't pushed them clear yet.
const leeway = 0.4

fn is_in_cell(building: Building, cell: Size, point: Point) -> Bool {
  Direction.all.all(side => {
    reach = space.cell_size / 2.0
      + if building.layout.exit(cell, side) is none { 0.0 } else { leeway }
    (point - building.center(cell)).dot(space.unit(side)) <= reach
  })
}

fn Stance.has_footing(self, building: Building, open_doors: Set<Size>) -> Bool {
  feet = Point { x: @x, y: @y }
  clear = obstacles.clear_of(building, open_doors, @cell, feet) else return false
  is_in_cell(building, @cell, feet)
    and is_in_cell(building, @cell, clear)
    and (clear - feet).length() <= leeway
}

// `visited` is in the order that it was walked, so it also says who has been found, and who last.
// `sleepers` is in the order of the house's beds, and an ordinary night has none.
pub data Bookmark {
  house: HouseNumber,
  stance: Stance,
  open_doors: Set<Size>,
  visited: List<Size>,
  seconds_searching: F64,
  doors_tried: Set<Size>,
  sleepers: List<Sleep> = [],
  has_set_best: Bool = false,
} where seconds_searching >= 0.0

pub Bookmark is Json

// A night that hasn't begun, which is a power cut if the house has beds.
pub fn Bookmark.fresh(building: Building) -> Bookmark {
  Bookmark {
    house: building.number,
    stance: Stance.of(Walker(building)),
    open_doors: Set(),
    visited: [],
    seconds_searching: 0.0,
    doors_tried: Set(),
    sleepers: building.beds.map(_ => Sleep.snoring),
  }
}

pub fn Bookmark.is_power_cut(self) -> Bool { not @sleepers.is_empty() }

// What's stored may have been written by hand, or by a page whose houses were different.
pub fn Bookmark.fits(self, building: Building) -> Bool {
  // It's taken if it's for this house and names only what the house has, and not otherwise.
  claim result
    == (@house == building.number
      and @stance.cell < building.layout.cells.size
      and (every cell in @visited { cell < building.layout.cells.size })
      and (every door in @open_doors { door < building.doors.size })
      and (every door in @doors_tried { door < building.doors.size })
      and @sleepers.size == building.beds.size
      and @stance.has_footing(building, @open_doors))

  // Nobody carries on in a cell that's cut off from the start, and so from the players.
  claim if result {
    building.layout.is_walk(building.layout.walk_to(@stance.cell), @stance.cell)
  }

  (cells, doors) = (building.layout.cells.size, building.doors.size)
  if @house != building.number or @stance.cell >= cells { return false }
  if @visited.any(cell => cell >= cells) { return false }
  if @open_doors.any(door => door >= doors) or @doors_tried.any(door => door >= doors) {
    return false
  }

  @sleepers.size == building.beds.size and @stance.has_footing(building, @open_doors)
}
