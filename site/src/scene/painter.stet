// Paints what the listener sees, a cell at a time, from the furthest to the nearest.
import browser
import ../house/building { Building }
import ../house/grid { Direction }
import ../house/space { Point }
import ../music/player { Player }
import ./camera { Camera }
import ./doors
import ./light { Light }
import ./scenery { Scenery }
import ./shapes { Face, Wall }
import ./sprites { paint_lamp, paint_player, paint_sign, paint_trace }
import ./traces { Trace }

// The things that change from one frame to the next.
pub data Shot { camera: Camera, cell: Size, swings: List<F64>, beats: F64, traces: List<Trace> }

pub fn paint(pen: CanvasRenderingContext2D, building: Building, dressing: [Scenery], shot: Shot) {
  lens = shot.camera
  pen.fill_style = "#0b0a0d"
  pen.fill_rect(0, 0, lens.width, lens.height)
  for cell in lens.visible_cells(building, shot.swings, shot.cell) {
    lights = dressing[cell].lights + [light.lantern(lens.eye)]
    for face in dressing[cell].faces { paint_face(pen, lens, lights, face) }
    for sign in dressing[cell].signs { paint_sign(pen, lens, lights, sign) }
    for face in door_faces(building, shot.swings, cell) { paint_face(pen, lens, lights, face) }
    if dressing[cell].lamp is some(bulb) { paint_lamp(pen, lens, bulb) }
    if building.seats.find(cell) is some(seat) {
      paint_player(pen, lens, Player.all[seat], building.center(cell), shot.beats)
    }

    for mark in shot.traces {
      if mark.cell == cell { paint_trace(pen, lens, mark) }
    }
  }
}

// A closed door is painted from both sides. An open one belongs to the cell that it swings into.
fn door_faces(building: Building, swings: [F64], cell: Size) -> List<Face> {
  var faces = List<Face>()
  for side in Direction.all {
    id = building.layout.exit(cell, side)?.door else continue
    door = building.doors[id]
    if swings[id] > 0.0 and door.cell != cell { continue }
    wall = Wall.of(building.layout.cells[door.cell], door.side)
    faces.append(doors.leaves(wall, swings[id], building.room_at(door.cell).kind == :hall))
  }

  faces
}

fn paint_face(pen: CanvasRenderingContext2D, lens: Camera, lights: [Light], face: Face) {
  if (lens.eye - face.from).dot(face.normal) <= 0.0 { return }
  var shows = false
  for polygon in face.polygons {
    pixels = lens.outline(polygon)
    if pixels.all(pixel => pixel.x < 0.0) or pixels.all(pixel => pixel.x > lens.width) { continue }
    if not shows { pen.begin_path() }
    shows = true
    pen.move_to(pixels[0].x, pixels[0].y)
    for pixel in pixels[1..] { pen.line_to(pixel.x, pixel.y) }
    pen.close_path()
  }

  if not shows { return }
  if face.glow is some(opacity) {
    pen.global_alpha = opacity
    pen.fill_style = face.color.css()
  } else if face.from == face.to {
    pen.fill_style = shade(face, lights, face.from)
  } else {
    pen.fill_style = shading_along(pen, lens, lights, face)
  }

  pen.fill()
  pen.global_alpha = 1
}

// Walls that face east or west are a little darker, which makes the corners show.
fn shade(face: Face, lights: [Light], point: Point) -> Text {
  face.color.under(light.total_on(lights, point) * (1.0 - 0.14 * face.normal.x.abs())).css()
}

// Upright lines stay upright on the screen, so the light along a wall is a level gradient.
fn shading_along(
  pen: CanvasRenderingContext2D,
  lens: Camera,
  lights: [Light],
  face: Face,
) -> CanvasGradient {
  gradient = pen.create_linear_gradient(-lens.width, 0, 2.0 * lens.width, 0)
  stretches = if (face.from - lens.eye).length() < 6.0 { 4 } else { 1 }
  for i in 0..=stretches {
    point = face.from + (face.to - face.from) * (F64(i) / F64(stretches))
    seen = lens.relative(point)
    x = lens.project(Point { ..seen, y: max(seen.y, camera.nearest) }).x
    gradient.add_color_stop(
      ((x / lens.width + 1.0) / 3.0).clamp(0.0, 1.0),
      shade(face, lights, point),
    )
  }

  gradient
}
