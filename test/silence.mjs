#!/usr/bin/env node
// Wherever the page has no sound for want of a connection, it says so, and any press mends it.
import assert from "node:assert/strict"
import { setTimeout as sleep } from "node:timers/promises"
import { withPage } from "./support/driver.mjs"
import { allFive, atMinasDoor } from "./support/nights.mjs"
import { outage } from "./support/outage.mjs"

const windows = [[320, 568], [375, 553], [390, 664], [568, 320], [667, 375], [844, 390], [1366, 625], [1280, 800]]
const sleepers = ["snoring", "snoring", "snoring"]

await withPage(async page => {
  const { run, connection, activate, click, expectSoon, pressIn, resize, runInEachPage, tap } = page
  const { carryOn, expectMessage, listen } = await outage(page)

  async function expectMessageAtEitherEnd(where) {
    for (const top of [5000, 0]) {
      await run(`scrollTo(0, ${top})`)
      await expectMessage(`${where}, scrolled to ${top}`)
    }
  }

  for (const [width, height] of windows) {
    const size = `at ${width} by ${height}`
    await resize(width, height, { mobile: true })
    await carryOn({ ...atMinasDoor, sleepers }, { isDown: true })
    await activate(".door")
    await expectSoon("a warning", `!!one(".warnings p")`)
    await expectMessageAtEitherEnd(`beside a warning ${size}`)
    await activate(".show-plan")
    await expectMessage(`on the large plan ${size}`)

    await carryOn({ ...allFive, sleepers }, { isDown: true })
    await expectMessageAtEitherEnd(`with all five found ${size}`)
    await activate(".encore")
    await expectMessageAtEitherEnd(`on the roof ${size}`)
    await activate(".ending .primary")
    await expectMessage(`in the next house ${size}`)
  }

  // Each has the buttons that lead to a screen, and a press to make there.
  await resize(667, 375, { mobile: true })
  for (const [way, press, selector] of [
    [[], pressIn, ".stage"],
    [[], pressIn, "[type=range]"],
    [[], tap, ".pad button"],
    [[".show-plan"], pressIn, "dialog button"],
    [[".show-plan"], click, "dialog"],
    [[".encore"], tap, "[role=alert]"],
    [[".encore"], click, ".ending .primary"],
    [[".encore", ".ending .primary"], click, "canvas"],
  ]) {
    console.log(...way, press.name, selector)
    await carryOn(allFive, { isDown: true })
    for (const button of way) await activate(button)
    await sleep(400)
    connection.isDown = false
    await press(selector)
    await listen(0.2)
  }

  // A request may be slow to fail, and the connection back by then.
  await carryOn(allFive, { isDown: true })
  await sleep(600)
  connection.delay = 1500
  await tap("h1")
  await sleep(700)
  Object.assign(connection, { isDown: false, delay: 0 })
  await tap("h1")
  await listen(0.2)

  // What was done in the silence isn't heard when it's over.
  const heard = []
  for (const presses of [0, 2]) {
    await carryOn(atMinasDoor, { isDown: true })
    for (let i = 0; i < presses; i++) await activate(".door")
    connection.isDown = false
    await tap("h1")
    heard.push(await listen(1))
  }
  assert(Math.abs(heard[1] - heard[0]) < 0.3, `expected no late door, but heard ${heard} dB`)

  // The browser is named when it's the one at fault.
  for (const source of ["delete BaseAudioContext.prototype.audioWorklet", "delete window.AudioContext"]) {
    await runInEachPage(source)
    await carryOn(allFive, { isDown: false })
    await expectSoon(`a message after ${source}`, `/no sound.*browser/.test(one("[role=alert]")?.textContent)`)
  }
})
