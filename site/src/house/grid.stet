// The building stands on a grid of square cells. x runs east, y runs south, and floor 0 is at
// street level.

pub const floor_count = 4
pub const columns = 11
pub const rows = 9

pub table Direction | dx: Int | dy: Int {
  north             | 0       | -1
  east              | 1       | 0
  south             | 0       | 1
  west              | -1      | 0
}

pub fn Direction.right(self) -> Direction {
  match self {
    :north => :east
    :east => :south
    :south => :west
    :west => :north
  }
}

pub fn Direction.opposite(self) -> Direction { @right().right() }
pub fn Direction.left(self) -> Direction { @opposite().right() }

pub data Spot { floor: Int, x: Int, y: Int }

pub fn Spot.toward(self, side: Direction, steps: Int = 1) -> Spot {
  Spot { floor: @floor, x: @x + side.dx * steps, y: @y + side.dy * steps }
}

pub fn Spot.raised(self, floors: Int) -> Spot { Spot { ..self, floor: @floor + floors } }
pub fn Spot.is_indoors(self) -> Bool { 0 <= @x < columns and 0 <= @y < rows }
