#!/usr/bin/env node
// Goes in with no connection on an upright phone, gets it back, and listens for the band.
import assert from "node:assert/strict"
import { setTimeout as sleep } from "node:timers/promises"
import { withPage } from "./support/driver.mjs"
import { allFive } from "./support/nights.mjs"
import { outage } from "./support/outage.mjs"

await withPage(async page => {
  const { run, connection, activate, expectSoon, resize, tap } = page
  const { carryOn, expectMessage, listen } = await outage(page)
  const result = () => run(`one(".ending p").textContent`)

  await resize(390, 664, { mobile: true })
  await carryOn(allFive, { isDown: false })
  const usual = await listen(2)
  assert.equal(await run("changes"), 0, "expected no message with a good connection")

  await carryOn(allFive, { isDown: true })
  await expectMessage("indoors")
  await activate(".encore")
  await expectMessage("on the roof")
  const before = await result()
  await tap("h1")
  await sleep(1500)
  await expectMessage("after a tap with no connection")
  await activate(".ending button:last-child")

  connection.isDown = false
  const tapped = Date.now()
  await tap("canvas")
  await expectSoon("the band", "blocks.some(x => x > 0)")
  assert(Date.now() - tapped < 3000, "expected the band within three seconds")
  const late = await listen(2)
  assert(Math.abs(late - usual) < 0.5, `expected one band at its usual ${usual} dB, and not ${late}`)
  assert.equal(await run("changes"), 2, "expected the message to come once, and go once")
  await activate(".encore")
  assert.equal(await result(), before)

  await activate(".ending .primary")
  await sleep(1000)
  await run("blocks.length = 0")
  await expectSoon("the next house's band", "blocks.some(x => x > 1e-6)")
})
