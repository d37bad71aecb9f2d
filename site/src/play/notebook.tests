import ../house/samples

test "players aren't found from outside their door or from above, but from anywhere in their room" {
  house = samples.cottage()
  var notes = Notebook()
  for cell in [7, 12] { notes.visit(house, cell) }
  expect notes.found.size == 0 and not notes.is_complete()
  notes.visit(house, 8)
  expect notes.is_complete()
}
