import ../acoustics/transmission { Band, Fabric }
import ../house/samples

// What's shown to someone who is directly above the cottage's players.
fn shown(band: Band) -> List<Trace> {
  house = samples.cottage()
  arrivals = hearing.listen(house, Fabric.of(house.layout), Set(), 12)
  of(house, arrivals.first_where(it => it.band == band) else panic("it didn't arrive"), 0.25)
}

test "lows ripple out of the floor underfoot" {
  expect shown(:low).map(it => it.cell) == [12, 12, 12]
  expect shown(:low).all(it => it.form is :ring(points) and points.all(point => point.z == 3.0))
}

test "highs show from the top of the stairs onward, and no further back" {
  expect Set.of(shown(:high).map(it => it.cell)) == Set<Size>.of([1, 0, 10, 11, 12])
}
