// Paints what the listener sees, a cell at a time, from the furthest to the nearest.
import browser
import math { tau }
import ../house/building { Building }
import ../house/grid { Direction }
import ../house/space { Point }
import ../music/player { Player }
import ./camera { Camera }
import ./doors
import ./figures
import ./light { Light }
import ./scenery { Scenery, Sign }
import ./shapes { Face, Wall }
import ./surfaces

// The things that change from one frame to the next.
pub data Shot { camera: Camera, cell: Size, swings: List<F64>, beats: F64 }

pub fn paint(pen: CanvasRenderingContext2D, building: Building, dressing: [Scenery], shot: Shot) {
  lens = shot.camera
  pen.fill_style = "#0b0a0d"
  pen.fill_rect(0, 0, lens.width, lens.height)
  for cell in lens.visible_cells(building, shot.swings, shot.cell) {
    lights = dressing[cell].lights + [light.lantern(lens.eye)]
    for face in dressing[cell].faces { paint_face(pen, lens, lights, face) }
    for sign in dressing[cell].signs { paint_sign(pen, lens, lights, sign) }
    for face in door_faces(building, shot.swings, cell) { paint_face(pen, lens, lights, face) }
    if dressing[cell].lamp is some(bulb) { paint_lamp(pen, lens, bulb) }
    if building.seats.find(cell) is some(seat) {
      paint_player(pen, lens, Player.all[seat], building.center(cell), shot.beats)
    }
  }
}

// A closed door is painted from both sides. An open one belongs to the cell that it swings into.
fn door_faces(building: Building, swings: [F64], cell: Size) -> List<Face> {
  var faces = List<Face>()
  for side in Direction.all {
    id = building.layout.exit(cell, side)?.door else continue
    door = building.doors[id]
    if swings[id] > 0.0 and door.cell != cell { continue }
    wall = Wall.of(building.layout.cells[door.cell], door.side)
    faces.append(doors.leaves(wall, swings[id], building.room_at(door.cell).kind == :hall))
  }

  faces
}

fn paint_face(pen: CanvasRenderingContext2D, lens: Camera, lights: [Light], face: Face) {
  if (lens.eye - face.from).dot(face.normal) <= 0.0 { return }
  var shows = false
  for polygon in face.polygons {
    pixels = lens.outline(polygon)
    if pixels.all(pixel => pixel.x < 0.0) or pixels.all(pixel => pixel.x > lens.width) { continue }
    if not shows { pen.begin_path() }
    shows = true
    pen.move_to(pixels[0].x, pixels[0].y)
    for pixel in pixels[1..] { pen.line_to(pixel.x, pixel.y) }
    pen.close_path()
  }

  if not shows { return }
  if face.glow is some(opacity) {
    pen.global_alpha = opacity
    pen.fill_style = face.color.css()
  } else if face.from == face.to {
    pen.fill_style = shade(face, lights, face.from)
  } else {
    pen.fill_style = shading_along(pen, lens, lights, face)
  }

  pen.fill()
  pen.global_alpha = 1
}

// Walls that face east or west are a little darker, which makes the corners show.
fn shade(face: Face, lights: [Light], point: Point) -> Text {
  face.color.under(light.total_on(lights, point) * (1.0 - 0.14 * face.normal.x.abs())).css()
}

// Upright lines stay upright on the screen, so the light along a wall is a level gradient.
fn shading_along(
  pen: CanvasRenderingContext2D,
  lens: Camera,
  lights: [Light],
  face: Face,
) -> CanvasGradient {
  gradient = pen.create_linear_gradient(-lens.width, 0, 2.0 * lens.width, 0)
  stretches = if (face.from - lens.eye).length() < 6.0 { 4 } else { 1 }
  for i in 0..=stretches {
    point = face.from + (face.to - face.from) * (F64(i) / F64(stretches))
    seen = lens.relative(point)
    x = lens.project(Point { ..seen, y: max(seen.y, camera.nearest) }).x
    gradient.add_color_stop(
      ((x / lens.width + 1.0) / 3.0).clamp(0.0, 1.0),
      shade(face, lights, point),
    )
  }

  gradient
}

fn paint_sign(pen: CanvasRenderingContext2D, lens: Camera, lights: [Light], sign: Sign) {
  middle = sign.wall.at(0.0, surfaces.door_height + 0.22)
  if (lens.eye - middle).dot(sign.wall.out) <= 0.0 { return }
  left = lens.pixel(middle - sign.wall.across * 0.1) else return
  right = lens.pixel(middle + sign.wall.across * 0.1) else return

  // After this, the pen's units are centimeters on the wall.
  pen.save()
  pen.transform(
    (right.x - left.x) / 20.0,
    (right.y - left.y) / 20.0,
    0,
    (left.scale + right.scale) / 200.0,
    left.x,
    left.y,
  )
  pen.font = "bold 24px Georgia, serif"
  pen.text_align = :center
  pen.fill_style = light.hex(0xffe2a0).under(light.total_on(lights, middle) * 1.3).css()
  pen.fill_text(sign.text, 10, 0)
  pen.restore()
}

// A player is a flat drawing that always faces the listener.
fn paint_player(
  pen: CanvasRenderingContext2D,
  lens: Camera,
  player: Player,
  feet: Point,
  beats: F64,
) {
  at = lens.pixel(feet) else return
  pen.save()
  pen.transform(at.scale / 100.0, 0, 0, at.scale / 100.0, at.x, at.y)
  pen.line_cap = :round
  pen.line_join = :round
  for shape in figures.figure(player, beats) {
    if shape.width is some(width) {
      pen.stroke_style = shape.color
      pen.line_width = width
      pen.stroke(Path2D(shape.path))
    } else {
      pen.fill_style = shape.color
      pen.fill(Path2D(shape.path))
    }
  }

  pen.restore()
}

fn paint_lamp(pen: CanvasRenderingContext2D, lens: Camera, bulb: Point) {
  at = lens.pixel(bulb) else return
  pen.save()
  pen.transform(at.scale, 0, 0, at.scale, at.x, at.y)
  pen.fill_style = "#2a1d12"
  pen.fill_rect(-0.008, -0.45, 0.016, 0.4)
  pen.fill_rect(-0.04, -0.14, 0.08, 0.06)
  halo = pen.create_radial_gradient(0, 0, 0, 0, 0, 0.45)
  halo.add_color_stop(0, "#fffbe8")
  halo.add_color_stop(0.22, "#ffe3a6")
  halo.add_color_stop(0.24, "#ffc97866")
  halo.add_color_stop(0.55, "#ffb95e1c")
  halo.add_color_stop(1, "#ffb95e00")
  pen.fill_style = halo
  pen.begin_path()
  pen.arc(0, 0, 0.45, 0, tau)
  pen.fill()
  pen.restore()
}
