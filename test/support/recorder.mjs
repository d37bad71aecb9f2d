// Records stored nights, so that the same bars of two of them can be compared.
import { addMeter, decibels, playUntil } from "./meter.mjs"

export async function recorder(page) {
  await addMeter(page)

  // Carries on for some seconds, and returns a function that gives the decibels between two times.
  // `script` is run in the page, `after` seconds in.
  return async function record(seconds, night, sleepers, { script, after = 0 } = {}) {
    await page.visitWith({ ...night, sleepers })
    await page.goIn()
    await playUntil(page, after)
    if (script) await page.run(script)
    await playUntil(page, seconds)
    const [blocks, second] = await page.run("[blocks, blocksPerSecond]")
    return (from, to) => decibels(blocks.slice(from * second, to * second))
  }
}
