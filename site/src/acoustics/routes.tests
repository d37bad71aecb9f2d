test "a long way round beats a short way that loses more" {
  network = Network {
    size: 4,
    links: [
      Link { from: 0, to: 2, loss: 9 },
      Link { from: 0, to: 1, loss: 3 },
      Link { from: 1, to: 2, loss: 4 },
    ],
  }

  found = network.best_routes([0, 2, 3], 2)
  expect found[0] == Route { steps: [1, 2], loss: 7 }
  expect found[1] == Route { steps: [], loss: 0 }
  expect found[2] is none
}

type Place = Int where 0 <= it < 5
type SmallLoss = Int where 1 <= it <= 9
type Links = List<(Place, Place, SmallLoss)> where it.size <= 16

// Tries every route to place 0 that has at most `steps` links.
fn least_by_trying_all(links: [Link], from: Size, steps: Int) -> Int? {
  if from == 0 { return 0 }
  if steps == 0 { return none }
  onward = links.filter(link => link.from == from)
  onward.filter_map(link => link.loss + try least_by_trying_all(links, link.to, steps - 1)).min()
}

test "the search agrees with trying every route" (triples: Links, source: Place) {
  links = triples.map(((from, to, loss)) => Link { from, to, loss })
  found = Network { size: 5, links }.best_routes([source], 0)
  expect found[0]?.loss == least_by_trying_all(links, source, 4)
}
