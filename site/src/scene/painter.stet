// Paints what the listener sees, a cell at a time, from the furthest to the nearest.
import browser
import ../house/building { Building }
import ../house/grid { Direction }
import ../house/space { Point }
import ../music/player { Player }
import ../neighbors/slumber { Sleep }
import ./camera { Camera }
import ./doors
import ./figures
import ./light { Lighting }
import ./scenery { Scenery }
import ./shapes { Face, Wall }
import ./sprites { paint_figure, paint_lamp, paint_sign, paint_trace }
import ./traces { Trace }

// The things that change from one frame to the next.
pub data Shot {
  camera: Camera,
  cell: Size,
  swings: List<F64>,
  beats: F64,
  traces: List<Trace>,
  is_dark: Bool,
  found: Set<Player>,
  sleepers: List<Sleep>,
}

pub fn paint(pen: CanvasRenderingContext2D, building: Building, dressing: [Scenery], shot: Shot) {
  lens = shot.camera
  pen.fill_style = if shot.is_dark { "#000" } else { "#0b0a0d" }
  pen.fill_rect(0, 0, lens.width, lens.height)
  for cell in lens.visible_cells(building, shot.swings, shot.cell) {
    lighting = lighting_in(building, dressing[cell], shot, cell)
    for face in dressing[cell].faces { paint_face(pen, lens, lighting, face) }
    for sign in dressing[cell].signs { paint_sign(pen, lens, lighting, sign) }
    for face in door_faces(building, shot.swings, cell) { paint_face(pen, lens, lighting, face) }
    if not shot.is_dark and dressing[cell].lamp is some(bulb) { paint_lamp(pen, lens, bulb) }
    if building.seats.find(cell) is some(seat) {
      var figure = figures.figure(Player.all[seat], shot.beats)
      if shot.is_dark and shot.found.has(Player.all[seat]) { figure.append(figures.candles()) }
      paint_figure(pen, lens, lighting, figure, building.center(cell))
    }

    if building.beds.find(cell) is some(sleeper) {
      figure = if shot.sleepers[sleeper] == :awake {
        figures.woken_neighbor()
      } else {
        figures.sleeping_neighbor()
      }

      paint_figure(pen, lens, lighting, figure, scenery.pillow(building, cell))
    }

    for mark in shot.traces {
      if mark.cell == cell { paint_trace(pen, lens, mark) }
    }
  }
}

// In a power cut there's only the listener's lantern, and candles where a player has been found.
fn lighting_in(building: Building, dressed: Scenery, shot: Shot, cell: Size) -> Lighting {
  lantern = light.lantern(shot.camera.eye)
  if not shot.is_dark { return Lighting { lights: dressed.lights + [lantern] } }
  for player in shot.found {
    seat = building.seat(player)
    if building.share_room(cell, seat) {
      return Lighting { lights: [light.candles(building.center(seat) + space.up(0.6)), lantern] }
    }
  }

  Lighting { lights: [lantern], fades_from: shot.camera.eye }
}

// A closed door is painted from both sides. An open one belongs to the cell that it swings into.
fn door_faces(building: Building, swings: [F64], cell: Size) -> List<Face> {
  var faces = List<Face>()
  for side in Direction.all {
    id = building.layout.exit(cell, side)?.door else continue
    door = building.doors[id]
    if swings[id] > 0.0 and door.cell != cell { continue }
    wall = Wall.of(building.layout.cells[door.cell], door.side)
    faces.append(doors.leaves(wall, swings[id], building.room_at(door.cell).kind == :hall))
  }

  faces
}

fn paint_face(pen: CanvasRenderingContext2D, lens: Camera, lighting: Lighting, face: Face) {
  if (lens.eye - face.from).dot(face.normal) <= 0.0 { return }
  var shows = false
  for polygon in face.polygons {
    pixels = lens.outline(polygon)
    if pixels.all(pixel => pixel.x < 0.0) or pixels.all(pixel => pixel.x > lens.width) { continue }
    if not shows { pen.begin_path() }
    shows = true
    pen.move_to(pixels[0].x, pixels[0].y)
    for pixel in pixels[1..] { pen.line_to(pixel.x, pixel.y) }
    pen.close_path()
  }

  if not shows { return }
  if face.glow is some(opacity) {
    pen.global_alpha = opacity
    pen.fill_style = (face.color * lighting.visibility((face.from + face.to) / 2.0)).css()
  } else if face.from == face.to {
    pen.fill_style = shade(face, lighting, face.from)
  } else {
    pen.fill_style = shading_along(pen, lens, lighting, face)
  }

  pen.fill()
  pen.global_alpha = 1
}

// Walls that face east or west are a little darker, which makes the corners show.
fn shade(face: Face, lighting: Lighting, point: Point) -> Text {
  face.color.under(lighting.on(point) * (1.0 - 0.14 * face.normal.x.abs())).css()
}

// Upright lines stay upright on the screen, so the light along a wall is a level gradient.
fn shading_along(
  pen: CanvasRenderingContext2D,
  lens: Camera,
  lighting: Lighting,
  face: Face,
) -> CanvasGradient {
  gradient = pen.create_linear_gradient(-lens.width, 0, 2.0 * lens.width, 0)
  stretches = if (face.from - lens.eye).length() < 6.0 { 4 } else { 1 }
  for i in 0..=stretches {
    point = face.from + (face.to - face.from) * (F64(i) / F64(stretches))
    seen = lens.relative(point)
    x = lens.project(Point { ..seen, y: max(seen.y, camera.nearest) }).x
    gradient.add_color_stop(
      ((x / lens.width + 1.0) / 3.0).clamp(0.0, 1.0),
      shade(face, lighting, point),
    )
  }

  gradient
}
