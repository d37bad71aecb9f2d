// Carries on in house 12 with the connection down, and asks what's then seen and heard.
import assert from "node:assert/strict"
import { setTimeout as sleep } from "node:timers/promises"
import { addMeter } from "./meter.mjs"

export const atMinasDoor = {
  house: 12,
  stance: { cell: 2, x: 9, y: 5, heading: 3.14 },
  open_doors: [],
  visited: [0, 279, 168, 213, 259, 1, 2],
  seconds_searching: 100,
  doors_tried: [],
}

export const finished = { ...atMinasDoor, visited: [...atMinasDoor.visited, 92] }

// This runs in the page, and says what's wrong with where the message is.
function misplacement() {
  const screen = document.querySelector("dialog[open]") ?? document
  const message = screen.querySelector("[role=alert]")
  if (!message) return "there's no message"
  const box = message.getBoundingClientRect()
  if (box.left < 0 || box.top < 0 || box.right > innerWidth || box.bottom > innerHeight) return "it's off the screen"
  if (!message.contains(document.elementFromPoint(box.x + box.width / 2, box.y + box.height / 2))) return "it's covered"
  for (const control of screen.querySelectorAll("button, input, .warnings p")) {
    const { left, top, right, bottom } = control.getBoundingClientRect()
    if (left < box.right && box.left < right && top < box.bottom - 1 && box.top + 1 < bottom) return `it's over ${control.outerHTML}`
  }
  return ""
}

export async function outage({ send, run, address, connection }) {
  async function expectSoon(what, condition) {
    for (let tries = 0; !await run(condition); tries++) {
      assert(tries < 300, `expected ${what}`)
      await sleep(50)
    }
  }

  async function load() {
    await send("Page.navigate", { url: `${address}/?house=12` })
    await expectSoon("the street", `!!document.querySelector(".welcome button")`)
  }

  async function middleOf(selector) {
    const box = await run(`document.querySelector("${selector}").getBoundingClientRect().toJSON()`)
    return { x: box.x + box.width / 2, y: box.y + box.height / 2 }
  }

  const message = `document.querySelector("[role=alert]")`
  await addMeter(send)
  return {
    expectSoon,
    middleOf,
    resize: (width, height) => send("Emulation.setDeviceMetricsOverride", { width, height, deviceScaleFactor: 1, mobile: true }),

    // This is no key, click or tap, so it changes the screen without trying the sound again.
    activate: selector => run(`document.querySelector("${selector}").click(), new Promise(requestAnimationFrame)`),

    async tap(selector) {
      await send("Input.dispatchTouchEvent", { type: "touchStart", touchPoints: [await middleOf(selector)] })
      await send("Input.dispatchTouchEvent", { type: "touchEnd", touchPoints: [] })
    },

    // From here on, `changes` counts the times that the message has come or gone.
    async carryOn(bookmark, { isDown }) {
      connection.isDown = false
      await load()
      const night = JSON.stringify({ went_in: "2020-01-01T00:00:00Z", bookmark })
      await run(`localStorage.setItem("night", ${JSON.stringify(night)}), localStorage.setItem("settings", '{"volume":40}')`)
      await load()
      connection.isDown = isDown
      await run(`{
        window.changes = 0
        new MutationObserver(() => { if (!!${message} !== (changes % 2 === 1)) changes += 1 })
          .observe(document.body, { subtree: true, childList: true })
        document.querySelector(".row .primary").click()
      }`)
      if (isDown) await expectSoon("a message", `!!${message}`)
    },

    async expectMessage(where) {
      assert.equal(await run(`(${misplacement})()`), "", `expected the message to be in sight ${where}`)
      const words = await run(`${message}.textContent`)
      assert(/no sound/i.test(words) && /try again/.test(words) && !/browser/.test(words), words)
    },

    // Gives the decibels in the first seconds that are played.
    async listen(seconds) {
      await expectSoon("the band", `blocks.length > ${seconds} * window.blocksPerSecond`)
      assert(!await run(`!!${message}`), "expected no message once there's sound")
      return 10 * Math.log10(await run(`blocks.slice(0, ${seconds} * blocksPerSecond).reduce((sum, x) => sum + x)`))
    },
  }
}
