// Records stored nights in house 12, so that the same bars of two of them can be compared.
import assert from "node:assert/strict"
import { setTimeout as sleep } from "node:timers/promises"
import { addMeter } from "./meter.mjs"

export async function recorder({ send, run, address }) {
  async function load() {
    await send("Page.navigate", { url: `${address}/?house=12` })
    while (!await run(`!!document.querySelector(".welcome button")`)) await sleep(100)
  }

  // This waits by the sound's clock, so a slow machine only makes it take longer.
  async function waitUntil(seconds) {
    while (await run("blocks.length / blocksPerSecond") < seconds) await sleep(20)
  }

  await addMeter(send)

  // Carries on for some seconds, and returns a function that gives the decibels between two times.
  // `script` is run in the page, `after` seconds in.
  return async function record(seconds, place, sleepers, { script, after = 0 } = {}) {
    const bookmark = { house: 12, open_doors: [], seconds_searching: 0, doors_tried: [], sleepers, ...place }
    await load()
    await run(`localStorage.setItem("night", ${JSON.stringify(JSON.stringify({ went_in: "2020-01-01T00:00:00Z", bookmark }))})`)
    await load()
    await run(`document.querySelector(".row .primary").click()`)
    while (await run("blocks.length") === 0) await sleep(20)
    await waitUntil(after)
    if (script) await run(script)
    await waitUntil(seconds)
    const [blocks, second] = await run("[blocks, blocksPerSecond]")
    return (from, to) => 10 * Math.log10(blocks.slice(from * second, to * second).reduce((sum, x) => sum + x))
  }
}

export function expectWithin(what, decibels, low, high) {
  console.log(what, decibels.toFixed(2))
  assert(low < decibels && decibels < high, `expected ${what} to add ${low} to ${high} dB to the band`)
}
