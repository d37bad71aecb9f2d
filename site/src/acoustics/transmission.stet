// How each band of pitch gets through a building, and what it loses on the way.
import ../house/grid { Direction }
import ../house/layout { Exit, Layout }
import ./routes { Link, Loss, Network, Route }

pub table Band | label: Str {
  low          | "Lows"
  middle       | "Mids"
  high         | "Highs"
}

pub type Barrier = air | door(Size) | wall | floor

// What a band loses between one cell and the next, in tenths of a decibel. Lows hardly notice a
// floor, while highs are stopped by one, but ring on down a hard hallway. The listener is told to
// follow the highs, so a wall or a floor has to take more of them than the longest walk does.
table loss(barrier: Barrier, is_shut: Bool, band: Band) -> Loss {
  :door(_)         | true | :low    => 35
  :door(_)         | true | :middle => 70
  :door(_)         | true | :high   => 90
  :air or :door(_) | _    | :low    => 12
  :air or :door(_) | _    | :middle => 8
  :air or :door(_) | _    | :high   => 6
  :wall            | _    | :low    => 42
  :wall            | _    | :middle => 140
  :wall            | _    | :high   => 720
  :floor           | _    | :low    => 34
  :floor           | _    | :middle => 170
  :floor           | _    | :high   => 780
}

// A way for sound to get from one cell to another that it touches.
pub data Passage { from: Size, to: Size, barrier: Barrier }

pub data Fabric { size: Size, passages: List<Passage> }
  where every passage in passages { passage.from < size and passage.to < size }

// Whether these two cells touch, and have this barrier between them.
pub spec fn Passage.is_in(self, layout: Layout) -> Bool {
  @is_vertical(layout, -1)
    or @is_vertical(layout, 1)
    or any side: Direction { @is_on(layout, side) }
}

spec fn Passage.is_vertical(self, layout: Layout, floors: Int) -> Bool {
  here = layout.cells.get(@from)?.spot else return false
  there = layout.cells.get(@to)?.spot else return false
  @barrier == :floor
    and there.x == here.x
    and there.y == here.y
    and there.floor == here.floor + floors
}

spec fn Passage.is_on(self, layout: Layout, side: Direction) -> Bool {
  here = layout.cells.get(@from)?.spot else return false
  there = layout.cells.get(@to)?.spot else return false
  exit = layout.exit(@from, side)
  match @barrier {
    :air => exit == Exit { to: @to }
    :door(door) => exit == Exit { to: @to, door }
    :wall => exit?.to != @to
      and there.x == here.x + side.dx
      and there.y == here.y + side.dy
      and there.floor == here.floor
    :floor => false
  }
}

// Whether it has every opening, door, wall and floor of the layout, and nothing else.
pub spec fn Fabric.matches(self, layout: Layout) -> Bool {
  @size == layout.cells.size
    and every passage: Passage { @passages.has(passage) == passage.is_in(layout) }
}

pub fn Fabric.of(layout: Layout) -> Fabric {
  claim result.matches(layout)

  var passages = List<Passage>()
  for from in 0..layout.cells.size {
    invariant every it: Passage { passages.has(it) == (it.from < from and it.is_in(layout)) }

    passages.append(sideways_from(layout, from))
    if vertically_from(layout, from, -1) is some(down) { passages.push(down) }
    if vertically_from(layout, from, 1) is some(up) { passages.push(up) }
  }

  Fabric { size: layout.cells.size, passages }
}

fn sideways_from(layout: Layout, from: Size) -> List<Passage> {
  claim every it: Passage {
    result.has(it) == (it.from == from and any side: Direction { it.is_on(layout, side) })
  }

  var passages = List<Passage>()
  for done, side in Direction.all {
    invariant every it: Passage {
      passages.has(it)
        == (it.from == from
          and any other: Direction { Int(other) < done and it.is_on(layout, other) })
    }

    exit = layout.exit(from, side)
    if exit is some(way) {
      barrier: Barrier = if way.door is some(door) { :door(door) } else { :air }
      passages.push(Passage { from, to: way.to, barrier })
    }

    // The top of a staircase has both an exit and, under it, a wall.
    if layout.cell_at(layout.cells[from].spot.toward(side)) is some(to) and exit?.to != to {
      passages.push(Passage { from, to, barrier: :wall })
    }
  }

  passages
}

fn vertically_from(layout: Layout, from: Size, floors: Int) -> Passage? {
  claim every it: Passage {
    (result == it) == (it.from == from and it.is_vertical(layout, floors))
  }

  Passage { from, to: try layout.cell_at(layout.cells[from].spot.raised(floors)), barrier: :floor }
}

pub fn Passage.is_shut(self, open_doors: Set<Size>) -> Bool {
  @barrier is :door(door) and not open_doors.has(door)
}

fn Passage.link(self, open_doors: Set<Size>, band: Band) -> Link {
  // Whatever the losses are tuned to, an open door is like open air, and anything solid takes more.
  spec is_clear = @barrier == :air or (@barrier is :door(door) and open_doors.has(door))
  claim if is_clear {
    result.loss == loss(:air, false, band)
  } else {
    result.loss > loss(:air, false, band)
  }

  Link { from: @from, to: @to, loss: loss(@barrier, @is_shut(open_doors), band) }
}

// The building as one band finds it. Its links have the same numbers as the passages.
pub fn Fabric.network(self, open_doors: Set<Size>, band: Band) -> Network {
  claim result.links.size == @passages.size and every i in 0..@passages.size {
    result.links[i].from == @passages[i].from and result.links[i].to == @passages[i].to
  }

  Network { size: @size, links: @passages.map(passage => passage.link(open_doors, band)) }
}

// If some doors are closed and none is opened, the best route afterward loses at least as much as
// the best route did before.
pub proof fn closing_doors_is_never_louder(
  fabric: Fabric,
  band: Band,
  source: Size,
  listener: Size,
  open_before: Set<Size>,
  open_after: Set<Size>,
  before: Route?,
  after: Route,
) {
  require every door in open_after { open_before.has(door) }
  require fabric.network(open_before, band).is_best(before, source, listener)
  require fabric.network(open_after, band).is_best(after, source, listener)
  claim before is some(route) and route.loss <= after.loss

  routes.more_loss_on_links_is_more_on_routes(
    fabric.network(open_before, band),
    fabric.network(open_after, band),
    after.steps,
    source,
    listener,
  )
}

// Sound can go wherever a person can, so no search comes back empty, whichever doors are shut.
pub proof fn there_is_always_a_route(
  layout: Layout,
  fabric: Fabric,
  open_doors: Set<Size>,
  band: Band,
  source: Size,
  listener: Size,
  found: Route?,
) {
  require fabric.matches(layout) and source < fabric.size and listener < fabric.size
  require fabric.network(open_doors, band).is_best(found, source, listener)
  claim found is not none

  sound_reaches_every_cell(layout, fabric, open_doors, band, source, listener)
}

proof fn sound_reaches_every_cell(
  layout: Layout,
  fabric: Fabric,
  open_doors: Set<Size>,
  band: Band,
  from: Size,
  to: Size,
) {
  require fabric.matches(layout) and from < layout.cells.size and to < layout.cells.size
  claim fabric.network(open_doors, band).connects(from, to, max(from, to))
  decreases from + to

  network = fabric.network(open_doors, band)
  if from == to {
    prove network.is_route([], from, to)
    return
  }

  // Whichever end was dug later takes a step toward the start.
  via = layout.earlier_neighbor(max(from, to))
  if from > to {
    sound_takes_every_exit(layout, fabric, open_doors, band, from, via)
    sound_reaches_every_cell(layout, fabric, open_doors, band, via, to)
    routes.connections_join(network, from, via, to, 1, max(via, to))
  } else {
    sound_reaches_every_cell(layout, fabric, open_doors, band, from, via)
    sound_takes_every_exit(layout, fabric, open_doors, band, via, to)
    routes.connections_join(network, from, via, to, max(from, via), 1)
  }
}

proof fn sound_takes_every_exit(
  layout: Layout,
  fabric: Fabric,
  open_doors: Set<Size>,
  band: Band,
  from: Size,
  to: Size,
) {
  require fabric.matches(layout) and layout.leads(from, to)
  claim fabric.network(open_doors, band).connects(from, to, 1)

  side = Direction.all.first_where(it => layout.exit(from, it)?.to == to) else never
  barrier: Barrier = if layout.exit(from, side)?.door is some(door) { :door(door) } else { :air }
  passage = Passage { from, to, barrier }
  step = fabric.passages.find(passage) else never
  prove fabric.network(open_doors, band).is_route([step], from, to)
}
