// Furniture and pictures. Each one's faces are listed in the order to paint them.
import random { Rng }
import ../house/furniture { Piece }
import ./light { Color, hex }
import ./shapes { Face, Wall, circle, rect }

const walnut = hex(0x7d5236)
const enamel = hex(0xdcd6c4)
const soot = hex(0x1d1917)
const gilt = hex(0xd1a755)
const dyes = [0xa8483f, 0x3f7f86, 0xc79a45, 0x5d6ca8, 0x6d8f58, 0xc9bba0]

fn dye(edit rng: Rng) -> Color { hex(dyes[rng.below(dyes.size)]) }

pub fn faces_of(piece: Piece, wall: Wall, edit rng: Rng) -> List<Face> {
  (half, depth) = (piece.width / 2.0, piece.depth)
  match piece {
    :sofa => picture(wall, edit rng) + sofa(wall, half, depth, dye(edit rng))
    :bookcase => bookcase(wall, half, depth, edit rng)
    :fireplace => picture(wall, edit rng) + fireplace(wall, half, depth)
    :counter => cupboard(wall, half, 0.0, depth) + cupboard(wall, half, 1.56, 0.3)
    :icebox => icebox(wall, half, depth)
    :bed => bed(wall, half, depth, dye(edit rng))
    :dresser => dresser(wall, half, depth)
  }
}

// Some hills under a low sun.
pub fn picture(wall: Wall, edit rng: Rng) -> List<Face> {
  half = 0.25 + 0.2 * rng.float()
  canvas = rect(-half, half, 1.45, 2.0)
  ridge = List.filled_by(5, i => (half * (F64(i) / 2.0 - 1.0), 1.53 + 0.25 * rng.float()))
  [
    wall.paint(gilt, [canvas.inset(-0.05)]),
    wall.paint(dye(edit rng), [canvas]),
    wall.stencil(hex(0xf3e2b3), [circle(half * (rng.float() - 0.5), 1.82, 0.07)]),
    wall.stencil(dye(edit rng) * 0.45, [ridge + [(half, 1.45), (-half, 1.45)]]),
  ]
}

fn sofa(wall: Wall, half: F64, depth: F64, cloth: Color) -> List<Face> {
  cushions = [rect(-half, 0.0, 0.45, 0.95).inset(0.05), rect(0.0, half, 0.45, 0.95).inset(0.05)]
  wall.box(soot, rect(-half + 0.05, half - 0.05, 0.0, 0.12), depth - 0.05)
    + wall.box(cloth, rect(-half, half, 0.12, 0.45), depth)
    + wall.box(cloth * 0.8, rect(-half, half, 0.45, 0.95), 0.18)
    + [wall.moved_out(0.18).paint(cloth, cushions)]
}

fn bookcase(wall: Wall, half: F64, depth: F64, edit rng: Rng) -> List<Face> {
  front = wall.moved_out(depth)
  var faces = wall.box(walnut, rect(-half, half, 0.0, 2.05), depth)
  for shelf in 0..5 {
    bottom = 0.12 + F64(shelf) * 0.38
    faces.push(front.paint(soot, [rect(-half + 0.05, half - 0.05, bottom, bottom + 0.34)]))
    var books = List.filled_by(15, i => {
      left = -half + 0.07 + F64(i) * 0.07
      rect(left, left + 0.062, bottom, bottom + 0.2 + 0.1 * rng.float())
    })

    rng.shuffle(edit books)
    for set in books.chunks(5) { faces.push(front.paint(dye(edit rng), set)) }
  }

  faces
}

fn fireplace(wall: Wall, half: F64, depth: F64) -> List<Face> {
  front = wall.moved_out(depth)
  embers = [circle(-0.12, 0.07, 0.05), circle(0.0, 0.09, 0.07), circle(0.13, 0.06, 0.04)]
  wall.box(enamel * 0.8, rect(-half, half, 0.0, 1.1), depth)
    + [
      front.paint(soot, [rect(-0.38, 0.38, 0.0, 0.78)]),
      front.stencil(hex(0xb8481f), embers).glowing(),
    ]
    + wall.box(walnut, rect(-half - 0.06, half + 0.06, 1.1, 1.17), depth + 0.06)
}

fn cupboard(wall: Wall, half: F64, bottom: F64, depth: F64) -> List<Face> {
  third = half * 2.0 / 3.0
  doors = [-half, third - half, half - third].map(
    left => rect(left, left + third, bottom, bottom + 0.85).inset(0.05)
  )
  wall.box(hex(0x8fae9f), rect(-half, half, bottom, bottom + 0.85), depth) + [
    wall.moved_out(depth).paint(enamel, doors),
    wall.moved_out(depth)
      .stencil(soot, doors.map(door => circle(door.right - 0.06, bottom + 0.42, 0.018))),
  ]
}

fn icebox(wall: Wall, half: F64, depth: F64) -> List<Face> {
  trim = [
    rect(-half, half, 1.15, 1.165),
    rect(0.24, 0.27, 0.8, 1.08),
    rect(0.24, 0.27, 1.23, 1.38),
    rect(-half, half, 0.0, 0.08),
  ]
  wall.box(enamel, rect(-half, half, 0.0, 1.65), depth)
    + [wall.moved_out(depth).paint(enamel * 0.35, trim)]
}

fn bed(wall: Wall, half: F64, depth: F64, blanket: Color) -> List<Face> {
  sheet = rect(-half, -half + 0.55, 0.25, 0.52)
  wall.box(walnut, rect(-half, half, 0.0, 0.25), depth)
    + wall.box(blanket, rect(-half, half, 0.25, 0.52), depth)
    + [wall.shelf(enamel, sheet, 0.0, depth), wall.moved_out(depth).paint(enamel * 0.85, [sheet])]
    + wall.moved_out(0.12).box(enamel, rect(-half + 0.05, -half + 0.4, 0.52, 0.62), depth - 0.24)
}

// The blanket is heaped over whoever is in it.
pub fn occupied_bed(wall: Wall) -> List<Face> {
  blanket = hex(0x5d6ca8)
  bed(wall, Piece.bed.width / 2.0, Piece.bed.depth, blanket)
    + wall.moved_out(0.16).box(blanket * 1.1, rect(-0.42, 0.78, 0.52, 0.67), 0.48)
}

fn dresser(wall: Wall, half: F64, depth: F64) -> List<Face> {
  drawers = [0.1, 0.38, 0.66].map(bottom => rect(-half + 0.06, half - 0.06, bottom, bottom + 0.24))
  mirror = [
    wall.stencil(gilt, [circle(0.0, 1.6, 0.36)]),
    wall.stencil(hex(0x7f95a8), [circle(0.0, 1.6, 0.32)]),
  ]
  mirror + wall.box(walnut, rect(-half, half, 0.0, 0.98), depth) + [
    wall.moved_out(depth).paint(walnut * 1.3, drawers),
    wall.moved_out(depth)
      .stencil(gilt, drawers.map(drawer => circle(0.0, drawer.bottom + 0.12, 0.025))),
  ]
}
