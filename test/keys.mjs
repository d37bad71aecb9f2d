#!/usr/bin/env node
// Presses the number pad's keys in a real browser, since a page test has no names for them.
import assert from "node:assert/strict"
import { withPage } from "./support/driver.mjs"

const instruments = ["Double bass", "Drums", "Piano", "Vibraphone", "Saxophone"]
const frenchTopRow = [..."à&é\"'(-è_ç"]
const withoutNumLock = ["Insert", "End", "ArrowDown", "PageDown", "ArrowLeft", "Clear", "ArrowRight", "Home", "ArrowUp", "PageUp"]
const shift = 8

// This runs in the page, and gives the instrument that's being listened for once it's been drawn.
async function followed() {
  await new Promise(requestAnimationFrame)
  return one("[aria-pressed=true] strong")?.textContent ?? "everyone"
}

await withPage(async ({ run, goIn, press, visit }) => {
  async function expectToChoose(key, expected) {
    await press(key)
    assert.equal(await run(`(${followed})()`), expected, `expected ${expected} after ${JSON.stringify(key)}`)
  }

  await visit(12)
  await goIn()

  await expectToChoose({ code: "Numpad2", key: "2" }, "Drums")
  await expectToChoose({ code: "Numpad2", key: "2" }, "everyone")
  await expectToChoose({ code: "Numpad2", key: "ArrowDown" }, "everyone")

  for (let digit = 0; digit <= 9; digit++) {
    const [top, pad] = [`Digit${digit}`, `Numpad${digit}`]
    const numbers = [{ code: top, key: `${digit}` }, { code: top, key: frenchTopRow[digit] }, { code: pad, key: `${digit}` }]
    for (const key of numbers) {
      await expectToChoose(key, instruments[digit - 1] ?? "everyone")
      await expectToChoose(key, "everyone")
    }

    // With Num Lock off, some systems still give the digit while Shift is held.
    await expectToChoose({ code: pad, key: withoutNumLock[digit] }, "everyone")
    await expectToChoose({ code: pad, key: `${digit}`, modifiers: shift }, "everyone")
  }
})
