import ../house/samples

const cottage = samples.cottage()

fn looking(cell: Size, facing: Direction) -> Camera {
  Camera {
    eye: cottage.center(cell),
    forward: space.unit(facing),
    tilt: 0.0,
    width: 800.0,
    height: 400.0,
  }
}

test "facing east, what's to the south appears on the right, and what's behind doesn't appear" {
  camera = looking(6, :east)
  expect camera.pixel(camera.eye + Point { x: 4.0, y: 1.0, z: 0.5 })
    == Pixel { x: 500.0, y: 150.0, scale: 100.0 }
  expect camera.pixel(camera.eye + Point { x: -4.0 }) is none
}

test "a closed door hides the room behind it" {
  expect looking(6, :east).visible_cells(cottage, [0.0], 6) == [7, 6]
  expect looking(6, :east).visible_cells(cottage, [0.1], 6) == [9, 8, 7, 6]
}

test "you can see down a flight of stairs, but not round its turn" {
  expect looking(0, :north).visible_cells(cottage, [0.0], 0) == [3, 2, 1, 0]
}
