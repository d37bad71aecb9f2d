import ../acoustics/transmission { Band, Fabric }
import ../house/architect
import ../house/building { HouseNumber }
import ../house/samples

// What's shown to someone who is directly above the cottage's players.
fn shown(band: Band) -> List<Trace> {
  house = samples.cottage()
  arrivals = hearing.listen(house, Fabric.of(house.layout), Set(), 12)
  of(house, arrivals.first_where(it => it.band == band) else panic("it didn't arrive"), 0.25)
}

test "lows ripple out of the floor underfoot" {
  expect shown(:low).map(it => it.cell) == [12, 12, 12]
  expect shown(:low).all(it => it.form is :ring(points) and points.all(point => point.z == 3.0))
}

test "highs show from the top of the stairs onward, and no further back" {
  expect Set.of(shown(:high).map(it => it.cell)) == Set<Size>.of([1, 0, 10, 11, 12])
}

test "ripples on a floor or a ceiling are on the one that the readout names" (
  number: HouseNumber,
  offset: u8,
) {
  house = architect.design(number)
  fabric = Fabric.of(house.layout)
  for listener in Int(offset % 16)..house.layout.cells.size by 16 {
    for arrival in hearing.listen(house, fabric, Set(), listener) {
      ripple = ripples(house, arrival, 0.5, "white").first() else continue
      :ring(points) = ripple.form else panic("a ripple is a ring")
      is_on_wall = points.any(point => point.z != points[0].z)
      if is_on_wall { continue }
      expect arrival.way
        == if points[0].z == house.center(ripple.cell).z { :floor } else { :ceiling }
    }
  }
}
