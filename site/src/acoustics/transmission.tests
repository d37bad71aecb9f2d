import ../house/architect
import ../house/samples

// The cells that the sound passes on its way from the players, and what it loses.
fn heard_at(listener: Size, band: Band, open_doors: [Size]) -> (List<Size>, Int) {
  fabric = Fabric.of(samples.cottage().layout)
  route =
    fabric.network(Set.of(open_doors), band).best_routes([9], listener)[0] else panic("no route")
  (route.steps.map(step => fabric.passages[step].to), route.loss)
}

test "above the players, lows come through the floor and highs come round by the stairs" {
  expect heard_at(12, :low, []) == ([12], 34)
  expect heard_at(12, :high, []) == ([8, 7, 6, 5, 4, 3, 2, 1, 0, 10, 11, 12], 11 * 6 + 90)
}

test "opening the door lets more of the highs out, and leaves the lows in the floor alone" {
  expect heard_at(12, :high, [0]).1 == 12 * 6
  expect heard_at(12, :low, [0]) == ([12], 34)
}

test "a shut door takes more from each higher band" {
  expect Band.all.map(band => heard_at(7, band, []).1) == [12 + 35, 8 + 70, 6 + 90]
}

test "sound crosses the wall between the flights, both ways" {
  passages = Fabric.of(samples.cottage().layout).passages
  expect passages.has(Passage { from: 4, to: 1, barrier: :wall })
  expect passages.all(one => passages.has(Passage {
    from: one.to,
    to: one.from,
    barrier: one.barrier,
  }))
}

test "in every house, an apartment's rooms can be shut, and each door is in just one doorway" {
  set_time_limit(2m)
  for number in 1..=999 {
    house = architect.design(number)
    var sides = List.filled(house.doors.size, 0)
    for passage in Fabric.of(house.layout).passages {
      if house.room_at(passage.from).apartment is not none {
        expect (passage.barrier == :air) == house.share_room(passage.from, passage.to)
      }

      :door(door) = passage.barrier else continue
      expect [passage.from, passage.to].has(house.doors[door].cell)
      sides[door] += 1
    }

    expect sides.all(count => count == 2)
  }
}

// A route that loses less than any wall or floor can't have crossed one. Opening doors never adds
// to the least loss, so this covers every setting of the doors. Each passage is the same both ways,
// so one search toward a player serves for all the cells.
test "in every house, each player's highs reach every cell by a way that can be walked" {
  set_time_limit(5m)
  for number in 1..=999 {
    house = architect.design(number)
    highs = Fabric.of(house.layout).network(Set(), :high)
    cells = List.filled_by(highs.size, cell => Size(cell))
    for seat in house.seats {
      for route in highs.best_routes(cells, seat) {
        lost = route?.loss else panic("no route")
        expect lost < min(loss(:wall, false, :high), loss(:floor, false, :high))
      }
    }
  }
}
