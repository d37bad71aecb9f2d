#!/usr/bin/env node
// Records the built page beside a sleeper, and compares that with the same bars of an ordinary night.
import { withTab } from "./support/chromium.mjs"
import { expectWithin, recorder } from "./support/recorder.mjs"

// The first of house 12's sleepers is in 3A.
const outside = { stance: { cell: 21, x: 3, y: 5, heading: 3 }, visited: [21] }
const inside = { stance: { cell: 126, x: 3, y: 7, heading: 3 }, visited: [21] }
const finished = { ...inside, visited: [279, 91, 168, 213, 259] }
const oneAsleep = ["snoring", "awake", "awake"]
const goingUp = { script: `document.querySelector(".encore").click()` }

await withTab(process.env.SITE, async tab => {
  const record = await recorder(tab)

  const [hall, snoring] = [await record(2, outside, []), await record(2, outside, oneAsleep)]
  expectWithin("a snore through a shut door", snoring(0, 2) - hall(0, 2), 3, 12)

  const [room, woken] = [await record(7, inside, []), await record(7, inside, oneAsleep)]
  expectWithin("banging on the pipes", woken(0, 2) - room(0, 2), 3, 20)
  expectWithin("a neighbor who's awake", woken(3.5, 7) - room(3.5, 7), -0.3, 0.3)

  const powerBack = await record(2, finished, oneAsleep)
  expectWithin("a snore once the power is back", powerBack(0, 2) - room(0, 2), 8, 25)

  const roof = await record(7, finished, [], goingUp)
  const roofAfterCut = await record(7, finished, oneAsleep, goingUp)
  expectWithin("a sleeper on the roof", roofAfterCut(3.5, 7) - roof(3.5, 7), -0.3, 0.3)
})
