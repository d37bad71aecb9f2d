#!/usr/bin/env node
// Goes in with no connection on an upright phone, gets it back, and listens for the band.
import assert from "node:assert/strict"
import { setTimeout as sleep } from "node:timers/promises"
import { withTab } from "./support/chromium.mjs"
import { finished, outage } from "./support/outage.mjs"

await withTab(process.env.SITE, async tab => {
  const { run, connection } = tab
  const { activate, carryOn, expectMessage, expectSoon, listen, resize, tap } = await outage(tab)
  const result = () => run(`document.querySelector(".ending p").textContent`)

  await resize(390, 664)
  await carryOn(finished, { isDown: false })
  const usual = await listen(2)
  assert.equal(await run("changes"), 0, "expected no message with a good connection")

  await carryOn(finished, { isDown: true })
  await expectMessage("indoors")
  await activate(".encore")
  await expectMessage("on the roof")
  const before = await result()
  await tap("h1")
  await sleep(1500)
  await expectMessage("after a tap with no connection")
  await activate(".ending button:last-child")

  connection.isDown = false
  const tapped = Date.now()
  await tap("canvas")
  await expectSoon("the band", "blocks.some(x => x > 0)")
  assert(Date.now() - tapped < 3000, "expected the band within three seconds")
  const late = await listen(2)
  assert(Math.abs(late - usual) < 0.5, `expected one band at its usual ${usual} dB, and not ${late}`)
  assert.equal(await run("changes"), 2, "expected the message to come once, and go once")
  await activate(".encore")
  assert.equal(await result(), before)

  await activate(".ending .primary")
  await sleep(1000)
  await run("blocks.length = 0")
  await expectSoon("the next house's band", "blocks.some(x => x > 1e-6)")
})
