#!/usr/bin/env node
// Goes Back to a night that the browser has kept frozen, which a page test's Back doesn't do.
import assert from "node:assert/strict"
import { setTimeout as sleep } from "node:timers/promises"
import { withTab } from "./support/chromium.mjs"
import { atMinasDoor } from "./support/outage.mjs"

await withTab(process.env.SITE, async ({ send, run, address }) => {
  const key = (type, code) => send("Input.dispatchKeyEvent", { type, code })
  const savedHouse = () => run(`JSON.parse(localStorage.night).bookmark.house`)

  async function expectToSay(words) {
    for (let tries = 0; !await run(`document.body?.innerText.includes("${words}")`).catch(() => false); tries++) {
      assert(tries < 300, `expected the page to say ${words}`)
      await sleep(50)
    }
  }

  async function visit(house) {
    await send("Page.navigate", { url: `${address}/?house=${house}` })
    await expectToSay(`2 a.m., ${house} Cadence Street`)
  }

  async function goIn(house) {
    await visit(house)
    await run(`document.querySelector(".welcome .primary").click()`)
    await expectToSay("Floor 4")
  }

  await visit(12)
  await run(`localStorage.night = ${JSON.stringify(JSON.stringify({ went_in: "2020-01-01T00:00:00Z", bookmark: atMinasDoor }))}`)
  await goIn(12)

  // This walks into the shut door, and the page is left before it can hear the key come up.
  await key("keyDown", "KeyW")
  await goIn(9)
  await key("keyUp", "KeyW")
  await run("history.back()")
  await expectToSay("4 of 5 found")
  await sleep(5000)
  assert.equal(await savedHouse(), 9, "expected being shown again not to count")

  await key("keyDown", "KeyE")
  await key("keyDown", "KeyW")
  await expectToSay("5 of 5 found")
  await send("Page.reload")
  await expectToSay("5 of 5 found on an ordinary night")
  await visit(9)
  await expectToSay("Put on headphones and go in")
})
