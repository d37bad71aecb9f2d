#!/usr/bin/env node
// Goes Back to a night that the browser has kept frozen, which a page test's Back doesn't do.
import assert from "node:assert/strict"
import { setTimeout as sleep } from "node:timers/promises"
import { withPage } from "./support/driver.mjs"
import { atMinasDoor } from "./support/nights.mjs"

await withPage(async ({ send, run, expectToSay, goIn, keyDown, keyUp, visit, visitWith }) => {
  const savedHouse = () => run(`JSON.parse(localStorage.night).bookmark.house`)

  await visitWith(atMinasDoor)
  await goIn()
  await expectToSay("Floor 4")

  // This walks into the shut door, and the page is left before it can hear the key come up.
  await keyDown({ code: "KeyW" })
  await visit(9)
  await goIn()
  await expectToSay("Floor 4")
  await keyUp({ code: "KeyW" })
  await run("history.back()")
  await expectToSay("4 of 5 found")
  await sleep(5000)
  assert.equal(await savedHouse(), 9, "expected being shown again not to count")

  await keyDown({ code: "KeyE" })
  await keyDown({ code: "KeyW" })
  await expectToSay("5 of 5 found")
  await send("Page.reload")
  await expectToSay("5 of 5 found on an ordinary night")
  await visit(9)
  await expectToSay("Put on headphones and go in")
})
