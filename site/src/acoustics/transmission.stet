// How each band of pitch gets through a building, and what it loses on the way.
import ../house/grid { Direction }
import ../house/layout { Layout }
import ./routes { Link, Loss, Network, Route }

pub table Band | label: Str {
  low          | "Lows"
  middle       | "Mids"
  high         | "Highs"
}

pub type Barrier = air | door(Size) | wall | floor

// What a band loses between one cell and the next, in tenths of a decibel. Lows hardly notice a
// floor, while highs are stopped by one, but ring on down a hard hallway.
table loss(barrier: Barrier, is_shut: Bool, band: Band) -> Loss {
  :door(_)         | true | :low    => 35
  :door(_)         | true | :middle => 70
  :door(_)         | true | :high   => 90
  :air or :door(_) | _    | :low    => 12
  :air or :door(_) | _    | :middle => 8
  :air or :door(_) | _    | :high   => 6
  :wall            | _    | :low    => 42
  :wall            | _    | :middle => 140
  :wall            | _    | :high   => 520
  :floor           | _    | :low    => 34
  :floor           | _    | :middle => 170
  :floor           | _    | :high   => 580
}

// A way for sound to get from one cell to another that it touches.
pub data Passage { from: Size, to: Size, barrier: Barrier }

pub data Fabric { size: Size, passages: List<Passage> }
  where every passage in passages { passage.from < size and passage.to < size }

pub fn Fabric.of(layout: Layout) -> Fabric {
  var passages = List<Passage>()
  for from, cell in layout.cells {
    for side in Direction.all {
      exit = layout.exit(from, side)
      if exit is some(way) {
        barrier: Barrier = if way.door is some(door) { :door(door) } else { :air }
        passages.push(Passage { from, to: way.to, barrier })
      }

      // The top of a staircase has both an exit and, under it, a wall.
      if layout.cell_at(cell.spot.toward(side)) is some(to) and exit?.to != to {
        passages.push(Passage { from, to, barrier: :wall })
      }
    }

    for floors in [-1, 1] {
      to = layout.cell_at(cell.spot.raised(floors)) else continue
      passages.push(Passage { from, to, barrier: :floor })
    }
  }

  Fabric { size: layout.cells.size, passages }
}

pub fn Passage.is_shut(self, open_doors: Set<Size>) -> Bool {
  @barrier is :door(door) and not open_doors.has(door)
}

fn Passage.link(self, open_doors: Set<Size>, band: Band) -> Link {
  Link { from: @from, to: @to, loss: loss(@barrier, @is_shut(open_doors), band) }
}

// The building as one band finds it. Its links have the same numbers as the passages.
pub fn Fabric.network(self, open_doors: Set<Size>, band: Band) -> Network {
  Network { size: @size, links: @passages.map(passage => passage.link(open_doors, band)) }
}

// If some doors are closed and none is opened, the best route afterward loses at least as much as
// the best route did before.
pub proof fn closing_doors_is_never_louder(
  fabric: Fabric,
  band: Band,
  source: Size,
  listener: Size,
  open_before: Set<Size>,
  open_after: Set<Size>,
  before: Route?,
  after: Route,
) {
  require every door in open_after { open_before.has(door) }
  require fabric.network(open_before, band).is_best(before, source, listener)
  require fabric.network(open_after, band).is_best(after, source, listener)
  claim before is some(route) and route.loss <= after.loss

  routes.more_loss_on_links_is_more_on_routes(
    fabric.network(open_before, band),
    fabric.network(open_after, band),
    after.steps,
    source,
    listener,
  )
}
