// Records how loud the page is, in `blocks`, which has `blocksPerSecond` entries for each second.
import assert from "node:assert/strict"
import { setTimeout as sleep } from "node:timers/promises"

// This runs on the audio thread, and reports the energy in each block of 128 samples.
function registerMeter() {
  registerProcessor("meter", class extends AudioWorkletProcessor {
    process([ears]) {
      this.port.postMessage(ears.reduce((sum, ear) => ear.reduce((sum, x) => sum + x * x, sum), 0))
      return true
    }
  })
}

// This runs in the page, and meters whatever is connected to the headphones from its first sample.
function installMeter(source) {
  const { addModule } = AudioWorklet.prototype
  AudioWorklet.prototype.addModule = async function (...rest) {
    await addModule.call(this, URL.createObjectURL(new Blob([source], { type: "text/javascript" })))
    return addModule.call(this, ...rest)
  }

  window.blocks = []
  const { connect } = AudioNode.prototype
  AudioNode.prototype.connect = function (target, ...rest) {
    if (target instanceof AudioDestinationNode) {
      window.blocksPerSecond = this.context.sampleRate / 128
      this.connect(new AudioWorkletNode(this.context, "meter")).port.onmessage = ({ data }) => blocks.push(data)
    }
    return connect.call(this, target, ...rest)
  }
}

export async function addMeter({ send, runInEachPage }) {
  await send("Page.setBypassCSP", { enabled: true })
  await runInEachPage(`(${installMeter})(${JSON.stringify(`(${registerMeter})()`)})`)
}

// Waits until the page has played for longer than this. It goes by the sound's clock, so a slow
// machine only makes it take longer.
export async function playUntil({ run }, seconds) {
  while (!await run(`blocks.length > ${seconds} * window.blocksPerSecond`)) await sleep(20)
}

export const sum = numbers => numbers.reduce((total, x) => total + x, 0)
export const decibels = blocks => 10 * Math.log10(sum(blocks))

// `added` is how many decibels louder something is than what it's compared with.
export function expectWithin(what, added, low, high) {
  console.log(what, added.toFixed(2))
  assert(low < added && added < high, `expected ${what} to add ${low} to ${high} dB`)
}
