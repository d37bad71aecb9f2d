#!/usr/bin/env node
// Records the built page beside a sleeper, and compares that with the same bars of an ordinary night.
import { withPage } from "./support/driver.mjs"
import { expectWithin } from "./support/meter.mjs"
import { at3A, inside3A, minasRoom, roomsOfAllButMina } from "./support/nights.mjs"
import { recorder } from "./support/recorder.mjs"

const inside = { ...at3A, stance: inside3A }
const finished = { ...inside, visited: [minasRoom, ...roomsOfAllButMina] }
const oneAsleep = ["snoring", "awake", "awake"]
const goingUp = { script: `one(".encore").click()` }

await withPage(async page => {
  const record = await recorder(page)

  const [hall, snoring] = [await record(2, at3A, []), await record(2, at3A, oneAsleep)]
  expectWithin("a snore through a shut door", snoring(0, 2) - hall(0, 2), 3, 12)

  const [room, woken] = [await record(7, inside, []), await record(7, inside, oneAsleep)]
  expectWithin("banging on the pipes", woken(0, 2) - room(0, 2), 3, 20)
  expectWithin("a neighbor who's awake", woken(3.5, 7) - room(3.5, 7), -0.3, 0.3)

  const powerBack = await record(2, finished, oneAsleep)
  expectWithin("a snore once the power is back", powerBack(0, 2) - room(0, 2), 8, 25)

  const roof = await record(7, finished, [], goingUp)
  const roofAfterCut = await record(7, finished, oneAsleep, goingUp)
  expectWithin("a sleeper on the roof", roofAfterCut(3.5, 7) - roof(3.5, 7), -0.3, 0.3)
})
