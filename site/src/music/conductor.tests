const downbeat = [
  Note { tone: :bass(38), tick: 0, length: 3, force: 80 },
  Note { tone: :sax(62), tick: 0, length: 3, force: 80 },
]

const pickup = Note { tone: :drum(:snare), tick: 11, length: 1, force: 80 }

test "an hour in, the players still start together and on time" {
  var conductor = Conductor(Score { tempo: 120, bars: [downbeat.list(), [pickup]] }, 44_100)
  var downbeats = 0, pickups = 0
  while conductor.seconds() < 3599.99 {
    notes = conductor.advance(128)
    if notes.is_empty() { continue }

    // Two bars take four seconds at this tempo, and a block takes three milliseconds.
    if notes == [pickup] {
      pickups += 1
      expect conductor.seconds().is_near(4.0 * F64(pickups) - 1.0 / 6.0, 0.003)
    } else {
      expect notes == downbeat and conductor.seconds().is_near(4.0 * F64(downbeats), 0.003)
      downbeats += 1
    }
  }

  expect (downbeats, pickups) == (900, 900)
}
