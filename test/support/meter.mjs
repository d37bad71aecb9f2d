// Records how loud the page is, in `blocks`, which has `blocksPerSecond` entries for each second.

// This runs on the audio thread, and reports the energy in each block of 128 samples.
function registerMeter() {
  registerProcessor("meter", class extends AudioWorkletProcessor {
    process([ears]) {
      this.port.postMessage(ears.reduce((sum, ear) => ear.reduce((sum, x) => sum + x * x, sum), 0))
      return true
    }
  })
}

// This runs in the page, and meters whatever is connected to the headphones from its first sample.
function installMeter(source) {
  const { addModule } = AudioWorklet.prototype
  AudioWorklet.prototype.addModule = async function (...rest) {
    await addModule.call(this, URL.createObjectURL(new Blob([source], { type: "text/javascript" })))
    return addModule.call(this, ...rest)
  }

  window.blocks = []
  const { connect } = AudioNode.prototype
  AudioNode.prototype.connect = function (target, ...rest) {
    if (target instanceof AudioDestinationNode) {
      window.blocksPerSecond = this.context.sampleRate / 128
      this.connect(new AudioWorkletNode(this.context, "meter")).port.onmessage = ({ data }) => blocks.push(data)
    }
    return connect.call(this, target, ...rest)
  }
}

export async function addMeter(send) {
  await send("Page.enable")
  await send("Page.setBypassCSP", { enabled: true })
  await send("Page.addScriptToEvaluateOnNewDocument", { source: `(${installMeter})(${JSON.stringify(`(${registerMeter})()`)})` })
}
