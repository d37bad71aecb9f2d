import math { pi }
import ../acoustics/transmission { Fabric }
import ../house/samples

// The piano's three bands, for someone in the cottage's upstairs hall.
fn piano_heard(heading: F64, open_doors: [Size] = []) -> List<Placement> {
  house = samples.cottage()
  arrivals = hearing.listen(house, Fabric.of(house.layout), Set.of(open_doors), 11)
  mix = indoors(house, arrivals, Walker { cell: 11, feet: house.center(11), heading })
  mix.sources.filter(source => source.voice == :player(:piano)).map(source => source.placement)
}

test "the lows are in one ear and the highs in the other, and turning round swaps them" {
  (north, south) = (piano_heard(0.0), piano_heard(pi))
  expect north[0].bearing.sin() > 0.99 and north[2].bearing.sin() < -0.99
  expect south[0].bearing.sin() < -0.99 and south[2].bearing.sin() > 0.99
}

test "opening the door downstairs raises the highs by 8.4 decibels, and not the lows" {
  (shut, open) = (piano_heard(0.0), piano_heard(0.0, open_doors: [0]))
  expect (open[2].gain / shut[2].gain).is_near(2.630, 0.001) and open[0].gain == shut[0].gain
}

test "straining for one player brings them forward, and more loss is still never louder" (
  loss: u16,
  extra: u8,
  followed: Player?,
) {
  arrival = Arrival {
    voice: :player(:sax),
    band: :high,
    loss: loss % 1000,
    cells: [0],
    way: :direct,
  }

  expect gain(Arrival { ..arrival, loss: arrival.loss + extra }, followed)
    <= gain(arrival, followed)
  expect gain(arrival, :piano) < gain(arrival, none) < gain(arrival, :sax)
}

// The last loss here leaves no gain at all, and no house comes anywhere near it.
test "each extra tenth of a decibel is no louder, all the way down to silence" {
  followed: Player? = each(none, some(Player.sax), some(Player.piano))
  gains = List.filled_by(70_000, loss => {
    gain(Arrival { voice: :player(:sax), band: :high, loss, cells: [0], way: :direct }, followed)
  })

  for loss in 1..gains.size { expect gains[loss] <= gains[loss - 1] }
  expect gains.last() == 0.0
}

test "a snore from the pianist's cell is placed as the piano is, whoever else is listened for" {
  house = Building { ..samples.cottage(), beds: [12, 9] }
  followed: Player? = each(none, some(Player.sax))
  for cell in house.cell_ids() {
    arrivals = hearing.listen(house, Fabric.of(house.layout), Set(), cell)
    listener = Walker { cell, feet: house.center(cell), heading: 1.0 }
    sources = indoors(house, arrivals, listener, followed: followed).sources
    snore = sources.filter(it => it.voice == :sleeper(1)).map(it => it.placement)
    expect snore.size == 3
    expect snore == sources.filter(it => it.voice == :player(:piano)).map(it => it.placement)
  }
}
