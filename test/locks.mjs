#!/usr/bin/env node
// Records the built page at a woken neighbor's door, and compares that with the band by itself.
import { withTab } from "./support/chromium.mjs"
import { expectWithin, recorder } from "./support/recorder.mjs"

// Door 15 is the front door of 3A, in house 12.
const outside = { stance: { cell: 21, x: 3, y: 5, heading: 3 }, visited: [21] }
const justInside = { stance: { cell: 126, x: 3, y: 6.05, heading: 3 }, visited: [21], open_doors: [15] }
const awake = ["awake", "awake", "awake"]

// This runs in the page.
async function backOut() {
  const send = type => document.querySelector("main").dispatchEvent(new KeyboardEvent(type, { code: "KeyS", bubbles: true }))
  send("keydown")
  while (!document.querySelector(".place").textContent.includes("hall")) await new Promise(requestAnimationFrame)
  send("keyup")
}

await withTab(process.env.SITE, async tab => {
  const record = await recorder(tab)
  const band = await record(4, outside, [])

  const rattled = await record(4, outside, awake, { after: 1, script: `document.querySelector(".door").click()` })
  expectWithin("a rattle", rattled(1, 4) - band(1, 4), 0.2, 2)

  const left = await record(4, justInside, awake, { after: 1, script: `(${backOut})()` })
  expectWithin("a door that swings shut", left(1, 4) - band(1, 4), 0.2, 2)

  const savedOpen = await record(4, { ...outside, open_doors: [15] }, awake)
  expectWithin("a door that was locked before carrying on", savedOpen(0, 4) - band(0, 4), -0.5, 0.5)
})
