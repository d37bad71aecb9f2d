// The night sky and the city, in an SVG that's 1600 by 900.
import random

data Rooftops { walls: Text, windows: Text }

const stars = scatter_stars()
const far_roofs = rooftops(1, 470)
const near_roofs = rooftops(2, 600)

fn scatter_stars() -> Text {
  var rng = random.new(3)
  List.filled_by(260, _ => "M{rng.between(-800, 2400)} {rng.between(-600, 520)}h0.1").join("")
}

// It runs well past both edges, to fill a window of any shape.
fn rooftops(seed: Int, highest: Int) -> Rooftops {
  var rng = random.new(seed), walls = "", windows = "", left = -800
  while left < 2400 {
    (bays, top) = (rng.between(3, 6), highest + rng.below(150))
    walls.add("M{left} 900V{top}h{bays * 22 + 14}V900z")
    for _ in 0..bays {
      windows.add("M{left + 14 + 22 * rng.below(bays)} {top + 16 + 26 * rng.below(8)}h8v12h-8z")
    }

    left += bays * 22 + 13
  }

  Rooftops { walls, windows }
}

pub view Skyline() {
  <path d={stars} stroke="#cfdaff" stroke-width="2.2" stroke-linecap="round" opacity="0.6"/>
  <circle cx="1370" cy="130" r="92" fill="#cfdaff" opacity="0.05"/>
  <circle cx="1370" cy="130" r="48" fill="#e9ecf5"/>
  <path d={far_roofs.walls} fill="#161d3a"/>
  <path d={far_roofs.windows} fill="#e8c27a" opacity="0.1"/>
  <path d={near_roofs.walls} fill="#0e1328"/>
  <path d={near_roofs.windows} fill="#e8c27a" opacity="0.16"/>
}
