import ../house/architect
import ../house/samples

const cottage = samples.cottage()

fn pieces(path: Str) -> Int { path.bytes.count(letter => letter == 'M') }

test "a hall is lit only where it's been walked, and a room as a whole" {
  expect Sheet.tall.explored(cottage, Set<Size>.of([6]))
    == "M78.0 506.8L101.2 506.8L95.6 521.2L72.4 521.2Z"
  expect pieces(Sheet.tall.explored(cottage, Set<Size>.of([8]))) == 2
}

// Thirteen cells have 52 sides, and eleven openings take two each.
test "every side that isn't open has a wall" {
  expect pieces(Sheet.tall.walls(cottage, cottage.cell_ids())) == 30
  expect Sheet.tall.walls(cottage, cottage.cell_ids()).contains("M95.6 521.2L72.4 521.2")
}

test "the wide sheet has floors 4 and 3 on the left, and 2 and 1 on the right" {
  corners = [3, 2, 1, 0].map(floor => Sheet.wide.mark(Point { x: 22.0, y: 18.0 }, floor).text())
  expect corners == ["270.8 145.6", "270.8 299.6", "600.8 145.6", "600.8 299.6"]
}

data Ink { left: F64, right: F64, top: F64, bottom: F64 }

fn ink(at: Mark, beside: F64, above: F64, below: F64) -> Ink {
  Ink { left: at.x - beside, right: at.x + beside, top: at.y - above, bottom: at.y + below }
}

fn Ink.touches(self, other: Ink) -> Bool {
  @left < other.right and other.left < @right and @top < other.bottom and other.top < @bottom
}

fn check_pins(sheet: Sheet, house: Building, found: [Player]) {
  placed = sheet.pins(house, Set.of(found))
  expect placed.map(pin => pin.player) == found
  for pin in placed {
    expect pin.at == sheet.mark_of(house, house.seat(pin.player))
    expect pin.name.x.is_near(pin.at.x, 20.0) and pin.name.y.is_near(pin.at.y, 20.0)
  }

  drawn = placed.flat_map(pin => [ink(pin.at, 5.5, 5.5, 5.5), ink(pin.name, 36.0, 10.0, 3.0)])
  for i, it in drawn {
    expect it.left >= 0.0
      and it.right <= sheet.width
      and it.top >= 0.0
      and it.bottom <= sheet.height
    expect not drawn[..i].any(other => other.touches(it))
  }
}

test "in every house, whoever has been found has a mark and a name, and none covers another" {
  set_time_limit(2m)
  sheet = each(Sheet.tall, Sheet.wide)
  for number in 1..=999 {
    house = architect.design(number)
    for bits in 0..32 {
      check_pins(sheet, house, Player.all.filter(player => ((bits >> Int(player)) & 1) == 1))
    }
  }
}

fn all_lines(house: Building, visited: [Size]) -> List<Text> {
  (sheet, known) = (Sheet.tall, Chart.explored(house, Set.of(visited)))
  [
    sheet.halls(house, known.cells),
    sheet.walls(house, known.cells),
    sheet.treads(house, known.cells),
  ]
    + [sheet.explored(house, Set.of(visited))]
    + known.doors.map(door => sheet.door(house, door))
}

test "what's explored is drawn alike in two houses that differ only where nobody has been" (
  places: List<u8>,
) {
  // This one has a bedroom behind the parlor, with the band and a sleeper in it.
  var larger = copy cottage
  larger.rooms.push(building.Room { kind: :bedroom, apartment: "1A" })
  bedroom =
    larger.layout.dig(9, :east, Cell { spot: cottage.spot(9).toward(:east), room: 4 }, door: 1)
  larger.doors.push(building.Door { cell: bedroom, side: :west })
  larger = Building { ..larger, seats: [bedroom; 5], beds: [bedroom] }

  visited = places.map(place => Size(place % 13))
  is_alike = all_lines(cottage, visited) == all_lines(larger, visited)
  expect is_alike == not (visited.has(8) or visited.has(9))
}
