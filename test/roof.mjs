#!/usr/bin/env node
// Records the built page on trips to the roof, and compares that with the same bars in the hall.
import assert from "node:assert/strict"
import { withPage } from "./support/driver.mjs"
import { addMeter, decibels, expectWithin, playUntil, sum } from "./support/meter.mjs"

// All five have been found in house 3, and the listener is back at the start with every door shut.
const finished = {
  house: 3,
  stance: { cell: 0, x: 17, y: 5, heading: -Math.PI / 2 },
  open_doors: [],
  visited: [0, 268, 157, 242, 124, 279],
  seconds_searching: 100,
  doors_tried: [],
}

await withPage(async page => {
  const { run, goIn, resize, visit, visitWith } = page

  // Does something in the page, and gives the block that was playing at the time.
  const blockAt = script => run(`${script}, blocks.length`)
  const choose = button => blockAt(`one("${button}").click()`)
  const listen = async seconds => playUntil(page, await run("blocks.length / blocksPerSecond") + seconds)

  async function carryOn() {
    await goIn()
    await playUntil(page, 0)
  }

  await addMeter(page)
  await resize(667, 375)
  await visitWith(finished)
  await carryOn()
  const second = await run("blocksPerSecond")

  await listen(2.5)
  const planShown = await choose(".show-plan")
  await listen(0.5)
  await choose("dialog button")
  await listen(0.5)

  // The first trip turns back during the swell.
  const trips = []
  for (const stay of [1.5, 4.5]) {
    const up = await choose(".encore")
    await listen(stay)
    trips.push({ up, down: await choose(".ending button:last-child") })
    await listen(1.5)
  }

  const travelled = await run("blocks")
  await visit(3)
  await carryOn()
  await listen(travelled.length / second + 1)
  const stayed = await run("blocks")

  // The two recordings may have begun a few blocks apart, so they're lined up by one early second.
  const early = planShown - Math.round(second)
  const mismatch = lag => sum(travelled.slice(early, planShown).map((x, i) => Math.abs(x - stayed[early + lag + i])))
  const lag = Array.from({ length: 401 }, (_, i) => i - 200).reduce((best, it) => mismatch(it) < mismatch(best) ? it : best)

  // How many decibels louder than the hall a stretch was, which begins `after` seconds past a block.
  function louder(block, after, seconds) {
    const [from, to] = [after, after + seconds].map(time => block + Math.round(time * second))
    return decibels(travelled.slice(from, to)) - decibels(stayed.slice(from + lag, to + lag))
  }

  // If the tune had paused or restarted, it couldn't match in every hundredth of a second.
  function expectTheHall(what, block, after, seconds) {
    const slices = Array.from({ length: seconds * 100 }, (_, i) => Math.abs(louder(block, after + i / 100, 0.01)))
    expectWithin(what, Math.max(...slices), -1, 1)
  }

  expectTheHall("showing the plan and putting it away", planShown, 0, 1)
  for (const { up, down } of trips) {
    expectWithin("the first quarter second on the roof", louder(up, 0, 0.25), -3, 3)
    expectWithin("the middle of the swell", louder(up, 1, 0.5), 3, 12)
    expectTheHall("a second after going back inside", down, 1, 0.5)
  }
  expectWithin("the roof after the swell", louder(trips[1].up, 3.5, 1), 15, 21)

  await choose(".encore")
  await listen(1)
  const turnedOff = await blockAt("setVolume(0)")
  await listen(1.2)
  await choose(".ending button:last-child")
  await listen(0.5)
  assert(sum((await run("blocks")).slice(turnedOff + second)) < 1e-6, "expected silence within a second, and indoors")

  await visit(3)
  await carryOn()
  await listen(1)
  assert.equal(await run(`one("[type=range]").value`), "0")
  assert.equal(sum(await run("blocks")), 0, "expected silence from the first sample after a reload")
})
