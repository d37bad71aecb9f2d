// Keeps the listener from bumping into things, by sliding them along whatever is in the way.
import ../house/building { Building }
import ../house/furniture { Furnishing }
import ../house/grid { Direction }
import ../house/space { Point }

const body_radius = 0.3
const player_radius = 0.75

// An overlap of this many meters is only the arithmetic's doing.
const rounding = 1e-9

// A line on the floor, and how far from it the listener's feet have to stay.
data Obstacle { from: Point, to: Point, margin: F64 = body_radius }

// The point nearest to `goal` where someone in `cell` has room to stand. It's none if `goal` is in
// a gap that's too narrow, where sliding off one thing only leads into another.
pub fn clear_of(building: Building, open_doors: Set<Size>, cell: Size, goal: Point) -> Point? {
  var point = goal.flat()

  // A door may close on someone who is in its frame, and it has to push them back into their cell.
  for side in Direction.all {
    if building.layout.exit(cell, side) is some(exit) and exit.is_clear(open_doors) { continue }
    reach = (point - building.center(cell)).dot(space.unit(side)) + body_radius
    point = point - space.unit(side) * max(reach - space.cell_size / 2.0, 0.0)
  }

  cells = building.layout.surroundings(cell, open_doors)
  nearby = cells.flat_map(it => obstacles_in(building, open_doors, it))
  for obstacle in nearby { point = obstacle.push(point) }
  if nearby.any(obstacle => obstacle.overlap(point) > rounding) { return none }
  point
}

fn obstacles_in(building: Building, open_doors: Set<Size>, cell: Size) -> List<Obstacle> {
  middle = building.center(cell).flat()
  var found = List<Obstacle>()
  if building.seats.has(cell) {
    found.push(Obstacle { from: middle, to: middle, margin: player_radius + body_radius })
  }

  if furniture.in_cell(building, cell) is some(furnishing) {
    found.push(around(furnishing, middle))
  }

  for side in Direction.all {
    edge = middle + space.unit(side) * (space.cell_size / 2.0)
    exit = building.layout.exit(cell, side)
    if exit is some(way) and way.door is none { continue }

    // The wall has a half on each side of the gap, which is nothing unless a door is open.
    gap = if exit is some(way) and way.is_clear(open_doors) { space.door_width } else { 0.0 }
    for along in [space.unit(side.left()), space.unit(side.right())] {
      found.push(Obstacle {
        from: edge + along * (gap / 2.0),
        to: edge + along * (space.cell_size / 2.0),
      })
    }
  }

  found
}

// Its ends are rounded, so that nobody gets caught on a corner.
fn around(furnishing: Furnishing, middle: Point) -> Obstacle {
  (piece, side) = (furnishing.piece, furnishing.side)
  back = middle + space.unit(side) * (space.cell_size / 2.0)
  half = space.unit(side.right()) * ((piece.width - piece.depth) / 2.0)
  Obstacle { from: back - half, to: back + half, margin: piece.depth + body_radius }
}

fn Obstacle.nearest(self, point: Point) -> Point {
  span = @to - @from
  share = if span == Point {} {
    0.0
  } else {
    ((point - @from).dot(span) / span.dot(span)).clamp(0.0, 1.0)
  }

  @from + span * share
}

fn Obstacle.overlap(self, point: Point) -> F64 { @margin - (point - @nearest(point)).length() }

fn Obstacle.push(self, point: Point) -> Point {
  nearest = @nearest(point)
  distance = (point - nearest).length()
  if distance >= @margin or distance == 0.0 { return point }
  nearest + (point - nearest) * (@margin / distance)
}
