// Double doors, and their frames.
import ../house/space
import ./light { hex }
import ./shapes { Face, Wall, rect }
import ./surfaces { door_height, woodwork }

const leaf_width = space.door_width / 2.0
const widest_degrees = 122.0

pub fn frame(wall: Wall) -> Face {
  wall.paint(woodwork * 1.5, [
    rect(-leaf_width - 0.1, -leaf_width, 0.0, door_height + 0.1),
    rect(leaf_width, leaf_width + 0.1, 0.0, door_height + 0.1),
    rect(-leaf_width - 0.14, leaf_width + 0.14, door_height, door_height + 0.12),
  ])
}

// Both sides of both leaves, which swing out from the wall as `swing` goes from 0 to 1.
pub fn leaves(wall: Wall, swing: F64, is_glazed: Bool) -> List<Face> {
  angle = (widest_degrees * swing * swing * (3.0 - 2.0 * swing)).to_radians()
  var faces = List<Face>()
  for side in [-1.0, 1.0] {
    hinge = wall.at(side * leaf_width, 0.0)
    across = wall.across * (-side * angle.cos()) + wall.out * angle.sin()
    for facing in [-1.0, 1.0] {
      faces.append(leaf(Wall { foot: hinge, across, out: across.to_right() * facing }, is_glazed))
    }
  }

  faces
}

fn leaf(hinged: Wall, is_glazed: Bool) -> List<Face> {
  paint = if is_glazed { hex(0x7d5334) } else { hex(0x2f6a66) }
  (upper, lower) = (rect(0.1, 0.48, 1.15, 2.0), rect(0.1, 0.48, 0.18, 0.88))
  [
    hinged.paint(paint * 0.4, [rect(0.0, leaf_width + 0.004, 0.0, door_height)]),
    hinged.paint(paint, [rect(0.0, leaf_width, 0.0, door_height).inset(0.008)]),
    hinged.paint(paint * 0.66, [upper, lower]),
    hinged.paint(paint * 1.12, [lower.inset(0.03)]),
    hinged.paint(if is_glazed { hex(0xa9c4c9) } else { paint * 1.12 }, [upper.inset(0.03)]),
    hinged.stencil(hex(0xffd27a), [shapes.circle(0.535, 1.02, 0.028)]),
  ]
}
