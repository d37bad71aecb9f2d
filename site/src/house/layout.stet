// The cells of a building, and the ways between them. A layout starts as one cell and is only ever
// dug outward from a cell that it already has, so no part of it can be cut off.
import ./grid { Direction, Spot }

// The first cell, where the listener sets out from.
pub const start = 0

// A way into the next cell. `door` is the number of the door that hangs in it, if there is one.
pub data Exit { to: Size, door: Size? = none }

pub fn Exit.is_clear(self, open_doors: Set<Size>) -> Bool { open_doors.has(@door else return true) }

// What's underfoot. Each flight of stairs climbs half a story, in the direction that it names.
pub type Ground = level | lower_flight(Direction) | half_landing | upper_flight(Direction)

pub data Cell { spot: Spot, room: Size, ground: Ground = :level }

// How far the middle of its floor is above the street, in quarters of a story.
pub fn Cell.height(self) -> Int {
  4 * @spot.floor + match @ground {
    :level => 0
    :lower_flight(_) => 1
    :half_landing => 2
    :upper_flight(_) => 3
  }
}

pub type Layout { pub readonly cells: List<Cell>, exits: List<[Exit?; 4]> }
  claim @exits.size == @cells.size > 0
  // Every exit leads to the next cell on that side, which has an exit back through the same door.
  claim every id in 0..@cells.size {
    every side: Direction {
      if @exits[id][Int(side)] is some(exit) {
        exit.to < @cells.size
          and is_beside(@cells[id].spot, side, @cells[exit.to].spot)
          and @exits[exit.to][Int(side.opposite())] == Exit { to: id, door: exit.door }
      }
    }
  }
  // Every cell but the start has an exit to one that was dug before it.
  claim every id in 1..@cells.size { has_exit_before(@exits[id], id) }
  // No two cells are in the same spot.
  claim every later in 0..@cells.size {
    every earlier in 0..later { @cells[earlier].spot != @cells[later].spot }
  }

spec fn has_exit_before(exits: [Exit?; 4], id: Int) -> Bool {
  any side: Direction { exits[Int(side)] is some(exit) and exit.to < id }
}

// A step may also go up or down by one floor, as it does at the top of a staircase.
fn is_beside(from: Spot, side: Direction, to: Spot) -> Bool {
  to.x - from.x == side.dx and to.y - from.y == side.dy and -1 <= to.floor - from.floor <= 1
}

pub fn Layout.new(first: Cell) -> Layout { Layout { cells: [first], exits: [[none; 4]] } }

pub fn Layout.exit(self, from: Size, side: Direction) -> Exit? { @exits[from][Int(side)] }

pub fn Layout.has_door(self, cell: Size) -> Bool {
  Direction.all.any(side => @exit(cell, side)?.door is not none)
}

// A cell, and those that are one step from it.
pub fn Layout.surroundings(self, cell: Size, open_doors: Set<Size>) -> List<Size> {
  exits = Direction.all.filter_map(side => @exit(cell, side))
  [cell] + exits.filter(exit => exit.is_clear(open_doors)).map(exit => exit.to)
}

pub fn Layout.cell_at(self, spot: Spot) -> Size? {
  claim every id in 0..@cells.size { (result == id) == (@cells[id].spot == spot) }

  @cells.find_where(cell => cell.spot == spot)
}

// Adds a cell behind one of the walls of `from`, opens that wall, and returns the new cell's id.
pub fn Layout.dig(edit self, from: Size, side: Direction, cell: Cell, door: Size? = none) -> Size {
  require from < @cells.size and @exit(from, side) is none
  require is_beside(@cells[from].spot, side, cell.spot) and @cell_at(cell.spot) is none

  id = @cells.size
  var exits: [Exit?; 4] = [none; 4]
  exits[Int(side.opposite())] = Exit { to: from, door }
  @exits[from][Int(side)] = Exit { to: id, door }
  @exits.push(exits)
  @cells.push(cell)
  id
}

// Opens the wall between two cells that are already there.
pub fn Layout.join(edit self, from: Size, side: Direction, to: Size, door: Size? = none) {
  require from < @cells.size and @exit(from, side) is none
  require to < @cells.size and @exit(to, side.opposite()) is none
  require is_beside(@cells[from].spot, side, @cells[to].spot)

  @exits[from][Int(side)] = Exit { to, door }
  @exits[to][Int(side.opposite())] = Exit { to: from, door }
}

pub spec fn Layout.leads(self, from: Size, to: Size) -> Bool {
  from < @cells.size and any side: Direction { @exit(from, side) is some(exit) and exit.to == to }
}

// Whether these cells lead from the start to `goal`, by exits that can be taken both ways.
pub spec fn Layout.is_walk(self, walk: [Size], goal: Size) -> Bool {
  walk.first() == start and walk.last() == goal and every i in 1..walk.size {
    @leads(walk[i - 1], walk[i]) and @leads(walk[i], walk[i - 1])
  }
}

// Every cell can be reached on foot, and this is one way to get there.
pub spec fn Layout.walk_to(self, goal: Size) -> [Size] {
  require goal < @cells.size
  claim @is_walk(result, goal)
  decreases goal

  if goal == start { return [goal] }
  @walk_to(@earlier_neighbor(goal)) + [goal]
}

pub spec fn Layout.earlier_neighbor(self, id: Size) -> Size {
  require 0 < id < @cells.size
  claim result < id and @leads(id, result) and @leads(result, id)

  min(
    min(@exit(id, :north)?.to else id, @exit(id, :east)?.to else id),
    min(@exit(id, :south)?.to else id, @exit(id, :west)?.to else id),
  )
}
