// Dresses each cell of a building. It's done once, and the painter then draws what's in view.
import random { Rng }
import ../house/building { Building }
import ../house/furniture
import ../house/grid { Direction }
import ../house/space { Point }
import ./doors
import ./light { Color, Light, hex }
import ./props
import ./shapes { Face, Wall }
import ./surfaces

// Lettering on a wall, over a doorway.
pub data Sign { text: Text, wall: Wall }

// `faces` are in the order to paint them, and `lights` has all of those in the same room.
pub data Scenery { faces: List<Face>, signs: List<Sign>, lamp: Point?, lights: List<Light> }

const hall_papers = [0x8a7a45, 0x56698f, 0x964f48, 0x4f806f]
const room_papers = [0xc09a62, 0x7d9a78, 0xb2766c, 0x6f8fa8, 0x94789e, 0xc2ad8a]

pub fn dress(building: Building) -> List<Scenery> {
  var rng = random.new(building.number)
  lights = lights_by_room(building)
  List.filled_by(building.layout.cells.size, id => Scenery {
    faces: faces_of(building, id, edit rng),
    signs: Direction.all.filter_map(side => sign_over(building, id, side)),
    lamp: lamp_in(building, id)?.at,
    lights: lights[building.layout.cells[id].room],
  })
}

fn faces_of(building: Building, id: Size, edit rng: Rng) -> List<Face> {
  cell = building.layout.cells[id]
  var faces = surfaces.ceiling(cell)
  for side in Direction.all { faces.append(wall_faces(building, id, side)) }

  faces.append(match cell.ground {
    :lower_flight(uphill) | :upper_flight(uphill) => surfaces.flight(cell, uphill)
    :level if building.room_at(id).apartment is not none => surfaces.wooden_floor(cell, edit rng)
    :level | :half_landing => surfaces.tiled_floor(cell)
  })

  for side in building.windows(id) { faces.append(surfaces.window(Wall.of(cell, side), edit rng)) }
  if not building.beds.has(id) { return faces + furnishings(building, id, edit rng) }

  // This uses up the numbers that the usual piece would, so the rest of the house looks the same.
  _ = furnishings(Building { ..building, beds: [] }, id, edit rng)
  faces + props.occupied_bed(bedside_wall(building, id))
}

fn furnishings(building: Building, id: Size, edit rng: Rng) -> List<Face> {
  cell = building.layout.cells[id]
  if furniture.in_cell(building, id) is some(placed) {
    return props.faces_of(placed.piece, Wall.of(cell, placed.side), edit rng)
  }

  if cell.ground != :level or rng.chance(0.6) { return [] }
  side = rng.choice(building.bare_walls(id)) else return []
  props.picture(Wall.of(cell, side), edit rng)
}

fn bedside_wall(building: Building, bed: Size) -> Wall {
  placed = furniture.in_cell(building, bed) else panic("a bed is furniture")
  Wall.of(building.layout.cells[bed], placed.side)
}

pub fn pillow(building: Building, bed: Size) -> Point {
  bedside_wall(building, bed).at(-0.58, 0.58, out: 0.4)
}

fn wall_faces(building: Building, id: Size, side: Direction) -> List<Face> {
  (wall, paper) = (Wall.of(building.layout.cells[id], side), wallpaper(building, id))
  exit = building.layout.exit(id, side) else return surfaces.papered_wall(wall, paper)
  if exit.door is none { return [] }
  surfaces.papered_wall(wall, paper, gap: space.door_width / 2.0) + [doors.frame(wall)]
}

// Each floor's hall has its own color, so that people can tell where they are.
fn wallpaper(building: Building, id: Size) -> Color {
  match building.room_at(id).kind {
    :hall => hex(hall_papers[building.spot(id).floor])
    :stairwell => hex(0x8c8878)
    else => hex(room_papers[building.layout.cells[id].room % room_papers.size])
  }
}

fn sign_over(building: Building, id: Size, side: Direction) -> Sign? {
  if building.room_at(id).kind != :hall { return none }
  exit = try building.layout.exit(id, side)
  Sign {
    text: try building.room_at(exit.to).apartment,
    wall: Wall.of(building.layout.cells[id], side),
  }
}

// The players have their lamps on. Apart from those, only a few in the halls still work.
fn lamp_in(building: Building, id: Size) -> Light? {
  (spot, at) = (building.spot(id), building.center(id) + space.up(2.35))
  if building.seats.has(id) { return light.lamp(at, 1.0) }
  is_working = (spot.x + spot.y * 2 + spot.floor) % 6 == 0
  if building.room_at(id).kind == :hall and is_working { light.lamp(at, 0.55) } else { none }
}

fn lights_by_room(building: Building) -> List<List<Light>> {
  var lights = List.filled(building.rooms.size, List<Light>())
  for id, cell in building.layout.cells {
    if lamp_in(building, id) is some(lamp) { lights[cell.room].push(lamp) }
    for side in building.windows(id) {
      lights[cell.room].push(light.moon(Wall.of(cell, side).at(0.0, 1.2, out: 0.9)))
    }
  }

  lights
}
