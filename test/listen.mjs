#!/usr/bin/env node
// Listens to the built page in a real browser, which a page test can't do.
import assert from "node:assert/strict"
import { withPage } from "./support/driver.mjs"

// This runs in the page, and taps whatever is connected to the headphones.
function installTap() {
  const connect = AudioNode.prototype.connect
  const ears = {}
  let tap

  function addEars(band, type, frequency) {
    const filter = new BiquadFilterNode(tap.context, { type, frequency })
    const splitter = tap.connect(filter).connect(new ChannelSplitterNode(tap.context))
    ears[band] = [0, 1].map(side => splitter.connect(new AnalyserNode(tap.context, { fftSize: 32768 }), side))
  }

  AudioNode.prototype.connect = function (target, ...rest) {
    if (target instanceof AudioDestinationNode) {
      if (!tap) {
        tap = new GainNode(this.context)
        addEars("lows", "lowpass", 200)
        addEars("highs", "highpass", 2000)
        addEars("cymbals", "highpass", 8000)
      }
      this.connect(tap)
    }
    return connect.call(this, target, ...rest)
  }

  function decibels(ear) {
    const samples = new Float32Array(ear.fftSize)
    ear.getFloatTimeDomainData(samples)
    return 10 * Math.log10(1e-20 + samples.reduce((sum, x) => sum + x * x, 0) / samples.length)
  }

  // Waits by the audio clock, so a slow machine only makes it take longer.
  window.listen = async () => {
    const pause = () => new Promise(resolve => setTimeout(resolve, 50))
    while (!tap) await pause()
    const until = tap.context.currentTime + 2.5
    const cymbals = []
    while (tap.context.currentTime < until) {
      await pause()

      // The cymbals repeat every two beats, so their peak over the last second or so is steady.
      if (tap.context.currentTime > until - 1.1) cymbals.push(...ears.cymbals.map(decibels))
    }

    const levels = ([left, right]) => ({ left: decibels(left), right: decibels(right) })
    return { lows: levels(ears.lows), highs: levels(ears.highs), cymbals: Math.max(...cymbals) }
  }
}

await withPage(async ({ run, goIn, runInEachPage, visit }) => {
  async function expectToHear(what, isRight) {
    const heard = await run("listen()")
    console.log(what, JSON.stringify(heard))
    assert(isRight(heard), `expected to hear ${what}`)
    return heard
  }

  await runInEachPage(`(${installTap})()`)
  await visit(12)
  await goIn()

  await expectToHear("the band, muffled", ({ lows, highs }) => lows.left > -50 && highs.left < lows.left - 6)

  // The drummer is behind the wall on the right, in a room whose door is ahead.
  await run(`document.querySelectorAll(".lineup button")[1].click()`)
  await expectToHear("the drums in two places", ({ lows, highs }) =>
    lows.right > lows.left + 3 && Math.abs(highs.right - highs.left) < 3)

  // The bassist is three floors down, and the stairs are on the left.
  await run(`document.querySelectorAll(".lineup button")[0].click()`)
  await expectToHear("the bass's highs on the left", ({ highs }) =>
    highs.left > -65 && highs.left > highs.right + 3)

  // This goes back to hearing everyone, and walks two cells to the drummer's door.
  await run(`document.querySelectorAll(".lineup button")[0].click()`)
  await run(`hold("KeyW", () => one(".you").getAttribute("cx") > 150)`)
  const shut = await expectToHear("the cymbals through the door", ({ cymbals }) => cymbals > -80)

  // A closed door takes 8.4 dB from the highs, and the drumming itself varies by nearly 2.
  await run(`hold("KeyE")`)
  const open = await expectToHear("them louder once it's opened", ({ cymbals }) =>
    Math.abs(cymbals - shut.cymbals - 8.4) < 3)
  await run(`hold("KeyE")`)
  await expectToHear("them softer once it's closed", ({ cymbals }) =>
    Math.abs(open.cymbals - cymbals - 8.4) < 3)

  await run("setVolume(0)")
  await expectToHear("nothing at no volume", ({ lows }) => lows.left < -90 && lows.right < -90)
})
