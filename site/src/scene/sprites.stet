// Paints the things that aren't polygons: signs, people, lamps and traces of sound.
import browser
import math { tau }
import ../house/space { Point }
import ./camera { Camera }
import ./light { Lighting }
import ./scenery { Sign }
import ./sketch { Shape }
import ./surfaces
import ./traces { Trace }

pub fn paint_sign(pen: CanvasRenderingContext2D, lens: Camera, lighting: Lighting, sign: Sign) {
  middle = sign.wall.at(0.0, surfaces.door_height + 0.22)
  if (lens.eye - middle).dot(sign.wall.out) <= 0.0 { return }
  left = lens.pixel(middle - sign.wall.across * 0.1) else return
  right = lens.pixel(middle + sign.wall.across * 0.1) else return

  // After this, the pen's units are centimeters on the wall.
  pen.save()
  pen.transform(
    (right.x - left.x) / 20.0,
    (right.y - left.y) / 20.0,
    0,
    (left.scale + right.scale) / 200.0,
    left.x,
    left.y,
  )
  pen.font = "bold 24px Georgia, serif"
  pen.text_align = :center
  pen.fill_style = light.hex(0xffe2a0).under(lighting.on(middle) * 1.3).css()
  pen.fill_text(sign.text, 10, 0)
  pen.restore()
}

// A person is a flat drawing that always faces the listener.
pub fn paint_figure(
  pen: CanvasRenderingContext2D,
  lens: Camera,
  lighting: Lighting,
  figure: [Shape],
  feet: Point,
) {
  at = lens.pixel(feet) else return
  visibility = lighting.visibility(feet)
  if visibility == 0.0 { return }
  pen.save()
  pen.transform(at.scale / 100.0, 0, 0, at.scale / 100.0, at.x, at.y)
  pen.line_cap = :round
  pen.line_join = :round
  for shape in figure {
    // With black under it, a faint shape looks dim, and can't be seen through.
    if visibility < 1.0 { paint_shape(pen, Shape { ..shape, color: "#000" }, 1.0) }
    paint_shape(pen, shape, visibility)
  }

  pen.restore()
}

fn paint_shape(pen: CanvasRenderingContext2D, shape: Shape, opacity: F64) {
  pen.global_alpha = opacity
  if shape.width is some(width) {
    pen.stroke_style = shape.color
    pen.line_width = width
    pen.stroke(Path2D(shape.path))
  } else {
    pen.fill_style = shape.color
    pen.fill(Path2D(shape.path))
  }
}

pub fn paint_lamp(pen: CanvasRenderingContext2D, lens: Camera, bulb: Point) {
  at = lens.pixel(bulb) else return
  pen.save()
  pen.transform(at.scale, 0, 0, at.scale, at.x, at.y)
  pen.fill_style = "#2a1d12"
  pen.fill_rect(-0.008, -0.45, 0.016, 0.4)
  pen.fill_rect(-0.04, -0.14, 0.08, 0.06)
  halo = pen.create_radial_gradient(0, 0, 0, 0, 0, 0.45)
  halo.add_color_stop(0, "#fffbe8")
  halo.add_color_stop(0.22, "#ffe3a6")
  halo.add_color_stop(0.24, "#ffc97866")
  halo.add_color_stop(0.55, "#ffb95e1c")
  halo.add_color_stop(1, "#ffb95e00")
  pen.fill_style = halo
  pen.begin_path()
  pen.arc(0, 0, 0.45, 0, tau)
  pen.fill()
  pen.restore()
}

const eighth_note = "M0 0a4.5 3.4 -20 1 1 -1.2 -2.4V-19h1.2c1 5 9 6 4 14c1 -5 -1 -7 -4 -8.5z"

pub fn paint_trace(pen: CanvasRenderingContext2D, lens: Camera, mark: Trace) {
  pen.save()
  pen.global_alpha = mark.opacity
  match mark.form {
    :note(point) => if lens.pixel(point) is some(at) {
      pen.transform(at.scale / 170.0, 0, 0, at.scale / 170.0, at.x, at.y)
      pen.fill_style = mark.color
      pen.fill(Path2D(eighth_note))
    }
    :ring(points) => {
      pen.stroke_style = mark.color
      pen.line_width = lens.zoom() / 130.0
      pen.begin_path()
      for pixel in lens.outline(points) { pen.line_to(pixel.x, pixel.y) }
      pen.close_path()
      pen.stroke()
    }
  }

  pen.restore()
}
