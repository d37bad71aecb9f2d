// Opens the built page, and gives the steps that every script takes in it.
import assert from "node:assert/strict"
import { setTimeout as sleep } from "node:timers/promises"
import { withTab } from "./chromium.mjs"

// This runs in each page, and gives what a script needs to work the controls from inside it.
function installControls() {
  window.one = selector => document.querySelector(selector)
  window.sendKey = (type, code) => one("main").dispatchEvent(new KeyboardEvent(type, { code, bubbles: true }))

  // Holds a key for a frame, or until `isDone` says to let go.
  window.hold = async (code, isDone = () => true) => {
    sendKey("keydown", code)
    do await new Promise(requestAnimationFrame)
    while (!isDone())
    sendKey("keyup", code)
  }

  window.setVolume = percent => {
    const slider = one("input[type=range]")
    slider.value = percent
    slider.dispatchEvent(new Event("input", { bubbles: true }))
  }
}

async function poll(what, isDone) {
  for (let tries = 0; !await isDone(); tries++) {
    assert(tries < 300, `expected ${what}`)
    await sleep(50)
  }
}

function driver({ send, run, address, connection }) {
  const runInEachPage = source => send("Page.addScriptToEvaluateOnNewDocument", { source })
  const expectSoon = (what, condition) => poll(what, () => run(condition))

  // Nothing can be asked of a page while it's being replaced.
  const expectToSay = words =>
    poll(`the page to say ${words}`, () => run(`document.body?.innerText.includes("${words}")`).catch(() => false))

  const resize = (width, height, { mobile = false } = {}) =>
    send("Emulation.setDeviceMetricsOverride", { width, height, deviceScaleFactor: 1, mobile })

  async function visit(house) {
    await send("Page.navigate", { url: `${address}/?house=${house}` })
    await expectToSay(`2 a.m., ${house} Cadence Street`)
  }

  // Opens the street of this night's house, with the night stored.
  async function visitWith(bookmark) {
    await visit(bookmark.house)
    await run(`localStorage.night = ${JSON.stringify(JSON.stringify({ went_in: "2020-01-01T00:00:00Z", bookmark }))}`)
    await visit(bookmark.house)
  }

  // This carries on if there's a night to carry on.
  const goIn = () => run(`one(".welcome .primary").click()`)

  // This is no key, click or tap, so it changes the screen without asking for the sound again.
  const activate = selector => run(`one("${selector}").click(), new Promise(requestAnimationFrame)`)

  async function middleOf(selector) {
    const box = await run(`one("${selector}").getBoundingClientRect().toJSON()`)
    return { x: box.x + box.width / 2, y: box.y + box.height / 2 }
  }

  async function click(selector) {
    const at = { ...await middleOf(selector), button: "left", clickCount: 1 }
    for (const type of ["mousePressed", "mouseReleased"]) await send("Input.dispatchMouseEvent", { type, ...at })
  }

  async function tap(selector) {
    await send("Input.dispatchTouchEvent", { type: "touchStart", touchPoints: [await middleOf(selector)] })
    await send("Input.dispatchTouchEvent", { type: "touchEnd", touchPoints: [] })
  }

  const keyDown = key => send("Input.dispatchKeyEvent", { type: "keyDown", ...key })
  const keyUp = key => send("Input.dispatchKeyEvent", { type: "keyUp", ...key })

  async function press(key) {
    await keyDown(key)
    await keyUp(key)
  }

  // Gives a control the focus, and presses the right arrow there.
  async function pressIn(selector) {
    await run(`one("${selector}").focus()`)
    await press({ key: "ArrowRight", code: "ArrowRight", windowsVirtualKeyCode: 39 })
  }

  return {
    send, run, connection, runInEachPage, expectSoon, expectToSay, resize,
    visit, visitWith, goIn, activate, click, tap, keyDown, keyUp, press, pressIn,
  }
}

export function withPage(steps) {
  return withTab(process.env.SITE, async tab => {
    const page = driver(tab)
    await page.send("Page.enable")
    await page.runInEachPage(`(${installControls})()`)
    await steps(page)
  })
}
