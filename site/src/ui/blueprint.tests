import ../house/samples

const cottage = samples.cottage()

fn pieces(path: Str) -> Int { path.bytes.count(letter => letter == 'M') }

test "a hall is lit only where it's been walked, and a room as a whole" {
  expect explored(cottage, Set<Size>.of([6])) == "M78.0 506.8L101.2 506.8L95.6 521.2L72.4 521.2Z"
  expect pieces(explored(cottage, Set<Size>.of([8]))) == 2
}

// Thirteen cells have 52 sides, and eleven openings take two each.
test "every side that isn't open has a wall" {
  expect pieces(walls(cottage)) == 30
  expect walls(cottage).contains("M95.6 521.2L72.4 521.2")
}
