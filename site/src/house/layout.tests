fn cell(x: Int, y: Int) -> Cell { Cell { spot: Spot { floor: 0, x, y }, room: 0 } }

test "a door that's dug is the same door from both sides, and the other walls stay shut" {
  var layout = Layout(cell(0, 0))
  next = layout.dig(start, :east, cell(1, 0), door: 7)
  expect layout.exit(start, :east) == Exit { to: next, door: 7 }
  expect layout.exit(next, :west) == Exit { to: start, door: 7 }
  expect layout.exit(next, :east) is none
  expect layout.cell_at(cell(1, 0).spot) == next and layout.cell_at(cell(0, 1).spot) is none
}

test "joining two cells closes a loop" {
  var layout = Layout(cell(0, 0))
  east = layout.dig(start, :east, cell(1, 0))
  south = layout.dig(start, :south, cell(0, 1))
  corner = layout.dig(east, :south, cell(1, 1))
  expect layout.exit(south, :east) is none
  layout.join(corner, :west, south)
  expect layout.exit(south, :east) == Exit { to: corner }
}
