#!/usr/bin/env node
// Records the built page at a woken neighbor's door, and compares that with the band by itself.
import { withPage } from "./support/driver.mjs"
import { expectWithin } from "./support/meter.mjs"
import { at3A, doorOf3A, inside3A } from "./support/nights.mjs"
import { recorder } from "./support/recorder.mjs"

const justInside = { ...at3A, stance: { ...inside3A, y: 6.05 }, open_doors: [doorOf3A] }
const awake = ["awake", "awake", "awake"]
const backOut = `hold("KeyS", () => one(".place").textContent.includes("hall"))`

await withPage(async page => {
  const record = await recorder(page)
  const band = await record(4, at3A, [])

  const rattled = await record(4, at3A, awake, { after: 1, script: `one(".door").click()` })
  expectWithin("a rattle", rattled(1, 4) - band(1, 4), 0.2, 2)

  const left = await record(4, justInside, awake, { after: 1, script: backOut })
  expectWithin("a door that swings shut", left(1, 4) - band(1, 4), 0.2, 2)

  const savedOpen = await record(4, { ...at3A, open_doors: [doorOf3A] }, awake)
  expectWithin("a door that was locked before carrying on", savedOpen(0, 4) - band(0, 4), -0.5, 0.5)
})
