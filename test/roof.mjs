#!/usr/bin/env node
// Records the built page on trips to the roof, and compares that with the same bars in the hall.
import assert from "node:assert/strict"
import { setTimeout as sleep } from "node:timers/promises"
import { withTab } from "./support/chromium.mjs"
import { addMeter } from "./support/meter.mjs"

// All five have been found in house 3, and the listener is back at the start with every door shut.
const finished = {
  went_in: "2020-01-01T00:00:00Z",
  bookmark: {
    house: 3,
    stance: { cell: 0, x: 17, y: 5, heading: -Math.PI / 2 },
    open_doors: [],
    visited: [0, 268, 157, 242, 124, 279],
    seconds_searching: 100,
    doors_tried: [],
  },
}

const sum = numbers => numbers.reduce((total, x) => total + x, 0)

await withTab(process.env.SITE, async ({ send, run, address }) => {
  const now = () => run("blocks.length")

  // These two give the block that was playing at the time.
  const click = selector => run(`document.querySelector("${selector}").click(), blocks.length`)
  const setVolume = percent => run(`{
    const slider = document.querySelector("[type=range]")
    slider.value = ${percent}
    slider.dispatchEvent(new Event("input", { bubbles: true }))
    blocks.length
  }`)

  async function load() {
    await send("Page.navigate", { url: `${address}/?house=3` })
    while (!await run(`!!document.querySelector(".welcome button")`)) await sleep(100)
  }

  async function carryOn() {
    await load()
    await click(".welcome .primary")
    while (await now() === 0) await sleep(20)
  }

  await addMeter(send)
  await send("Emulation.setDeviceMetricsOverride", { width: 667, height: 375, deviceScaleFactor: 1, mobile: false })
  await load()
  await run(`localStorage.setItem("night", ${JSON.stringify(JSON.stringify(finished))})`)
  await carryOn()

  // This waits by the sound's clock, so a slow machine only makes it take longer.
  const second = await run("blocksPerSecond")
  async function listen(seconds) {
    const until = await now() + seconds * second
    while (await now() < until) await sleep(20)
  }

  await listen(2.5)
  const planShown = await click(".show-plan")
  await listen(0.5)
  await click("dialog button")
  await listen(0.5)

  // The first trip turns back during the swell.
  const trips = []
  for (const stay of [1.5, 4.5]) {
    const up = await click(".encore")
    await listen(stay)
    trips.push({ up, down: await click(".ending button:last-child") })
    await listen(1.5)
  }

  const travelled = await run("blocks")
  await carryOn()
  await listen(travelled.length / second + 1)
  const stayed = await run("blocks")

  // The two recordings may have begun a few blocks apart, so they're lined up by one early second.
  const early = planShown - Math.round(second)
  const mismatch = lag => sum(travelled.slice(early, planShown).map((x, i) => Math.abs(x - stayed[early + lag + i])))
  const lag = Array.from({ length: 401 }, (_, i) => i - 200).reduce((best, it) => mismatch(it) < mismatch(best) ? it : best)

  // How many decibels louder than the hall a stretch was, which begins `after` seconds past a block.
  function louder(block, after, seconds) {
    const [from, to] = [after, after + seconds].map(time => block + Math.round(time * second))
    return 10 * Math.log10(sum(travelled.slice(from, to)) / sum(stayed.slice(from + lag, to + lag)))
  }

  function expectWithin(what, decibels, low, high) {
    console.log(what, decibels.toFixed(2))
    assert(low < decibels && decibels < high, `expected ${what} to be ${low} to ${high} dB over the hall`)
  }

  // If the tune had paused or restarted, it couldn't match in every hundredth of a second.
  function expectTheHall(what, block, after, seconds) {
    const slices = Array.from({ length: seconds * 100 }, (_, i) => Math.abs(louder(block, after + i / 100, 0.01)))
    expectWithin(what, Math.max(...slices), -1, 1)
  }

  expectTheHall("showing the plan and putting it away", planShown, 0, 1)
  for (const { up, down } of trips) {
    expectWithin("the first quarter second on the roof", louder(up, 0, 0.25), -3, 3)
    expectWithin("the middle of the swell", louder(up, 1, 0.5), 3, 12)
    expectTheHall("a second after going back inside", down, 1, 0.5)
  }
  expectWithin("the roof after the swell", louder(trips[1].up, 3.5, 1), 15, 21)

  await click(".encore")
  await listen(1)
  const turnedOff = await setVolume(0)
  await listen(1.2)
  await click(".ending button:last-child")
  await listen(0.5)
  assert(sum((await run("blocks")).slice(turnedOff + second)) < 1e-6, "expected silence within a second, and indoors")

  await carryOn()
  await listen(1)
  assert.equal(await run(`document.querySelector("[type=range]").value`), "0")
  assert.equal(sum(await run("blocks")), 0, "expected silence from the first sample after a reload")
})
