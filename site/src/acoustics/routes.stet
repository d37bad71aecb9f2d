// Finds the route that loses least, through any network of one-way links.

// In tenths of a decibel. Every link loses something, so a route never gains by going in a circle.
pub type Loss = Int where it >= 1

pub data Link { from: Size, to: Size, loss: Loss }

pub data Network { size: Size, links: List<Link> }
  where every link in links { link.from < size and link.to < size }

// `steps` has the numbers of the links that it takes, in order.
pub data Route { steps: List<Size>, loss: Int }

// Whether these links are in the network, and run end to end from `from` to `to`.
pub spec fn Network.is_route(self, steps: [Size], from: Size, to: Size) -> Bool {
  first = steps.first() else return from == to
  first < @links.size and @links[first].from == from and @is_route(steps[1..], @links[first].to, to)
}

pub spec fn Network.loss_along(self, steps: [Size]) -> Int {
  first = steps.first() else return 0
  (@links.get(first)?.loss else 1) + @loss_along(steps[1..])
}

// Whether `route` is a real route with its true loss, and no other loses less. None stands for
// there being no route at all.
pub spec fn Network.is_best(self, route: Route?, from: Size, to: Size) -> Bool {
  found = route else return every other: [Size] { not @is_route(other, from, to) }
  @is_route(found.steps, from, to)
    and found.loss == @loss_along(found.steps)
    and every other: [Size] {
      if @is_route(other, from, to) { found.loss <= @loss_along(other) }
    }
}

// The best route to `goal` from each of the sources.
pub fn Network.best_routes(self, sources: [Size], goal: Size) -> List<Route?> {
  require goal < @size and every source in sources { source < @size }
  claim result.size == sources.size
  claim every i in 0..sources.size { @is_best(result[i], sources[i], goal) }

  signs = @signposts(goal)
  var found = List<Route?>()
  for source in sources { found.push(@best_route(signs, source, goal)) }
  found
}

// What's known at one place: the loss from there to the goal, and the link to take next.
data Signpost { loss: Int, next: Size }

// Every signpost can be believed, since it points to another that has at most the rest of its loss.
spec fn Network.is_honest(self, signs: [Signpost?], goal: Size) -> Bool {
  goal < signs.size == @size and signs[goal]?.loss == 0 and every at in 0..@size {
    if signs[at] is some(sign) {
      sign.loss >= 0 and (at == goal or @points_onward(signs, at, sign))
    }
  }
}

spec fn Network.points_onward(self, signs: [Signpost?], at: Size, sign: Signpost) -> Bool {
  link = @links.get(sign.next) else return false
  link.from == at
    and link.to < signs.size
    and signs[link.to] is some(after)
    and after.loss + link.loss <= sign.loss
}

// Taking this link would be no better than what the signpost at its start says.
spec fn is_no_shortcut(signs: [Signpost?], link: Link) -> Bool {
  link.from < signs.size
    and link.to < signs.size
    and if signs[link.to] is some(after) {
      signs[link.from] is some(before) and before.loss <= after.loss + link.loss
    }
}

// This is the Bellman-Ford algorithm, which takes shortcuts until none is left.
fn Network.signposts(self, goal: Size) -> List<Signpost?> {
  require goal < @size
  claim @is_honest(result, goal) and every link in @links { is_no_shortcut(result, link) }

  var signs: List<Signpost?> = List.filled(@size, none)
  signs[goal] = Signpost { loss: 0, next: 0 }
  loop {
    // A shortcut only ever lowers a loss, so the signposts that point there can still be believed.
    invariant @is_honest(signs, goal)

    var is_settled = true
    for next, link in @links {
      // A pass that changes nothing has checked every link against the final signposts.
      invariant if is_settled {
        every i in 0..next { is_no_shortcut(signs, @links[i]) }
      }

      after = signs[link.to] else continue
      loss = after.loss + link.loss
      if signs[link.from] is some(known) and known.loss <= loss { continue }
      signs[link.from] = Signpost { loss, next }
      is_settled = false
    }

    if is_settled { return signs }
  }
}

fn Network.best_route(self, signs: [Signpost?], from: Size, goal: Size) -> Route? {
  require from < @size
  proved require @is_honest(signs, goal) and every link in @links { is_no_shortcut(signs, link) }
  claim @is_best(result, from, goal)

  prove every other: [Size] {
    if @is_route(other, from, goal) {
      signs[from] is some(sign) and sign.loss <= @loss_along(other)
    }
  } by {
    no_route_beats_its_signpost(self, signs, other, from, goal)
  }

  sign = try signs[from]
  Route { steps: @follow(signs, from, goal), loss: sign.loss }
}

fn Network.follow(self, signs: [Signpost?], from: Size, goal: Size) -> List<Size> {
  proved require @is_honest(signs, goal) and every link in @links { is_no_shortcut(signs, link) }
  proved require from < @size and signs[from] is not none
  claim @is_route(result, from, goal) and signs[from]?.loss == @loss_along(result)
  claim terminates
  decreases signs[from]?.loss else 0

  if from == goal { return [] }
  sign = signs[from] else never
  [sign.next] + @follow(signs, @links[sign.next].to, goal)
}

proof fn no_route_beats_its_signpost(
  network: Network,
  signs: [Signpost?],
  steps: [Size],
  from: Size,
  goal: Size,
) {
  require network.is_honest(signs, goal)
    and every link in network.links { is_no_shortcut(signs, link) }
  require from < network.size and network.is_route(steps, from, goal)
  claim signs[from] is some(sign) and sign.loss <= network.loss_along(steps)

  if steps.size > 0 {
    no_route_beats_its_signpost(network, signs, steps[1..], network.links[steps[0]].to, goal)
  }
}

pub proof fn more_loss_on_links_is_more_on_routes(
  clear: Network,
  muffled: Network,
  steps: [Size],
  from: Size,
  to: Size,
) {
  require clear.links.size == muffled.links.size
  require every i in 0..clear.links.size {
    clear.links[i].from == muffled.links[i].from
      and clear.links[i].to == muffled.links[i].to
      and clear.links[i].loss <= muffled.links[i].loss
  }

  require muffled.is_route(steps, from, to)
  claim clear.is_route(steps, from, to) and clear.loss_along(steps) <= muffled.loss_along(steps)

  if steps.size > 0 {
    more_loss_on_links_is_more_on_routes(clear, muffled, steps[1..], muffled.links[steps[0]].to, to)
  }
}

// Whether some route gets there in at most this many steps.
pub spec fn Network.connects(self, from: Size, to: Size, most: Int) -> Bool {
  any steps: [Size] { steps.size <= most and @is_route(steps, from, to) }
}

pub proof fn connections_join(
  network: Network,
  from: Size,
  via: Size,
  to: Size,
  before: Int,
  after: Int,
) {
  require network.connects(from, via, before) and network.connects(via, to, after)
  require before + after <= Size.max_items()
  claim network.connects(from, to, before + after)

  prove every first: [Size] {
    every second: [Size] {
      if network.is_route(first, from, via)
          and network.is_route(second, via, to)
          and first.size + second.size <= before + after {
        network.connects(from, to, before + after)
      }
    }
  } by {
    routes_join(network, first, second, from, via, to)
  }
}

proof fn routes_join(
  network: Network,
  first: [Size],
  second: [Size],
  from: Size,
  via: Size,
  to: Size,
) {
  require network.is_route(first, from, via) and network.is_route(second, via, to)
  claim network.is_route(first + second, from, to)

  if first.size > 0 {
    routes_join(network, first[1..], second, network.links[first[0]].to, via, to)
  }
}
