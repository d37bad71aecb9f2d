#!/usr/bin/env node
// Records the built page beside a sleeper, and compares that with the same bars of an ordinary night.
import assert from "node:assert/strict"
import { setTimeout as sleep } from "node:timers/promises"
import { withTab } from "./support/chromium.mjs"
import { addMeter } from "./support/meter.mjs"

// The first of house 12's sleepers is in 3A.
const outside = { stance: { cell: 21, x: 3, y: 5, heading: 3 }, visited: [21] }
const inside = { stance: { cell: 126, x: 3, y: 7, heading: 3 }, visited: [21] }
const finished = { ...inside, visited: [279, 91, 168, 213, 259] }
const oneAsleep = ["snoring", "awake", "awake"]

await withTab(process.env.SITE, async ({ send, run, address }) => {
  async function load() {
    await send("Page.navigate", { url: `${address}/?house=12` })
    while (!await run(`!!document.querySelector(".welcome button")`)) await sleep(100)
  }

  // Carries on for some seconds, and returns a function that gives the decibels between two times.
  async function record(seconds, place, sleepers, { goesUp = false } = {}) {
    const bookmark = { house: 12, open_doors: [], seconds_searching: 0, doors_tried: [], sleepers, ...place }
    await load()
    await run(`localStorage.setItem("night", ${JSON.stringify(JSON.stringify({ went_in: "2020-01-01T00:00:00Z", bookmark }))})`)
    await load()
    await run(`document.querySelector(".row .primary").click()`)
    while (await run("blocks.length") === 0) await sleep(20)
    if (goesUp) await run(`document.querySelector(".encore").click()`)

    // This waits by the sound's clock, so a slow machine only makes it take longer.
    while (await run("blocks.length / blocksPerSecond") < seconds) await sleep(20)
    const [blocks, second] = await run("[blocks, blocksPerSecond]")
    return (from, to) => 10 * Math.log10(blocks.slice(from * second, to * second).reduce((sum, x) => sum + x))
  }

  function expectWithin(what, decibels, low, high) {
    console.log(what, decibels.toFixed(2))
    assert(low < decibels && decibels < high, `expected ${what} to add ${low} to ${high} dB to the band`)
  }

  await addMeter(send)

  const [hall, snoring] = [await record(2, outside, []), await record(2, outside, oneAsleep)]
  expectWithin("a snore through a shut door", snoring(0, 2) - hall(0, 2), 3, 12)

  const [room, woken] = [await record(7, inside, []), await record(7, inside, oneAsleep)]
  expectWithin("banging on the pipes", woken(0, 2) - room(0, 2), 3, 20)
  expectWithin("a neighbor who's awake", woken(3.5, 7) - room(3.5, 7), -0.3, 0.3)

  const powerBack = await record(2, finished, oneAsleep)
  expectWithin("a snore once the power is back", powerBack(0, 2) - room(0, 2), 8, 25)

  const roof = await record(7, finished, [], { goesUp: true })
  const roofAfterCut = await record(7, finished, oneAsleep, { goesUp: true })
  expectWithin("a sleeper on the roof", roofAfterCut(3.5, 7) - roof(3.5, 7), -0.3, 0.3)
})
