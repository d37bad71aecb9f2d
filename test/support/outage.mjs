// Carries on with the connection down, and asks what's then seen and heard.
import assert from "node:assert/strict"
import { addMeter, decibels } from "./meter.mjs"

// This runs in the page, and says what's wrong with where the message is.
function misplacement() {
  const screen = document.querySelector("dialog[open]") ?? document
  const message = screen.querySelector("[role=alert]")
  if (!message) return "there's no message"
  const box = message.getBoundingClientRect()
  if (box.left < 0 || box.top < 0 || box.right > innerWidth || box.bottom > innerHeight) return "it's off the screen"
  if (!message.contains(document.elementFromPoint(box.x + box.width / 2, box.y + box.height / 2))) return "it's covered"
  for (const control of screen.querySelectorAll("button, input, .warnings p")) {
    const { left, top, right, bottom } = control.getBoundingClientRect()
    if (left < box.right && box.left < right && top < box.bottom - 1 && box.top + 1 < bottom) return `it's over ${control.outerHTML}`
  }
  return ""
}

export async function outage(page) {
  const { run, connection, expectSoon, goIn, runInEachPage, visitWith } = page
  const message = `one("[role=alert]")`
  await addMeter(page)
  await runInEachPage(`localStorage.settings = '{"volume":40}'`)
  return {
    // From here on, `changes` counts the times that the message has come or gone.
    async carryOn(bookmark, { isDown }) {
      connection.isDown = false
      await visitWith(bookmark)
      connection.isDown = isDown
      await run(`{
        window.changes = 0
        new MutationObserver(() => { if (!!${message} !== (changes % 2 === 1)) changes += 1 })
          .observe(document.body, { subtree: true, childList: true })
      }`)
      await goIn()
      if (isDown) await expectSoon("a message", `!!${message}`)
    },

    async expectMessage(where) {
      assert.equal(await run(`(${misplacement})()`), "", `expected the message to be in sight ${where}`)
      const words = await run(`${message}.textContent`)
      assert(/no sound/i.test(words) && /try again/.test(words) && !/browser/.test(words), words)
    },

    // Gives the decibels in the first seconds that are played.
    async listen(seconds) {
      await expectSoon("the band", `blocks.length > ${seconds} * window.blocksPerSecond`)
      assert(!await run(`!!${message}`), "expected no message once there's sound")
      return decibels(await run(`blocks.slice(0, ${seconds} * blocksPerSecond)`))
    },
  }
}
