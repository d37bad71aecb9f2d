#!/usr/bin/env node
// Plays a whole night in a real browser, and listens on the roof and in the next house.
import { withPage } from "./support/driver.mjs"

// This runs in the page, and taps each thing that's connected to the headphones.
function installTaps() {
  const connect = AudioNode.prototype.connect
  const taps = []
  AudioNode.prototype.connect = function (target, ...rest) {
    if (target instanceof AudioDestinationNode) {
      window.audio = this.context
      taps.push(this.connect(new AnalyserNode(this.context, { fftSize: 32768 })))
    }
    return connect.call(this, target, ...rest)
  }

  window.decibels = () => taps.map(tap => {
    const samples = new Float32Array(tap.fftSize)
    tap.getFloatTimeDomainData(samples)
    return 10 * Math.log10(1e-20 + samples.reduce((sum, x) => sum + x * x, 0) / samples.length)
  })
}

// So does this. Every frame counts as a tenth of a second, which makes the night short.
function hurryFrames() {
  const request = requestAnimationFrame
  let frames = 0, latest
  window.requestAnimationFrame = callback => request(now => {
    if (now !== latest) frames += 1
    latest = now
    callback(frames * 100)
  })
}

// And this. It follows the readout's arrow for each player's highs, and opens any door that stops it.
async function findEveryone() {
  async function press(code) {
    sendKey("keydown", code)
    await new Promise(resolve => requestAnimationFrame(() => setTimeout(resolve)))
    sendKey("keyup", code)
  }

  for (const [i, card] of document.querySelectorAll(".lineup button").entries()) {
    await press(`Digit${i + 1}`)
    while (!card.matches(".found")) {
      const degrees = parseFloat(one(".readout li:last-child .arrow").style.rotate)
      if (Math.abs(degrees) > 10) {
        await press(degrees > 0 ? "ArrowRight" : "ArrowLeft")
        continue
      }

      const before = one(".you").getBBox()
      await press("ArrowUp")
      const after = one(".you").getBBox()
      const isStopped = Math.hypot(after.x - before.x, after.y - before.y) < 1
      if (isStopped && one(".door")?.textContent.startsWith("Open")) await press("KeyE")
    }
  }
}

await withPage(async ({ run, click, expectSoon, pressIn, resize, runInEachPage, visit }) => {
  // A browser may pause the sound, as it does for a phone call. Any key or click brings it back.
  async function expectToResume(selectors) {
    for (const selector of selectors) {
      for (const step of [pressIn, click]) {
        await run("audio.suspend()")
        await step(selector)
        await expectSoon(`the sound again, after ${step.name} ${selector}`, `audio.state === "running"`)
      }
    }
  }

  await resize(800, 520)
  await runInEachPage(`(${installTaps})(); (${hurryFrames})()`)
  await visit(12)
  await click(".welcome button")
  await expectSoon("the band, muffled", "decibels()[0] > -50")

  await run(`(${findEveryone})()`)
  await click(".encore")
  const arrival = await run("audio.currentTime")
  await expectSoon("the band, out loud on the roof", `audio.currentTime > ${arrival + 1.5} && decibels()[0] > -26`)

  // The last three go back inside, up to the roof again, and on to another house.
  await expectToResume(["h1", "[type=range]", ".ending button:last-child", ".encore", ".ending .primary"])
  await expectSoon("the next house's band, and not the last one's", "decibels()[0] < -150 && decibels()[1] > -50")
  await expectToResume([".stage", ".pad button", ".lineup button", ".plan", "[type=range]", "[type=checkbox]"])
  await expectToResume([".show-plan", "dialog button"])
})
