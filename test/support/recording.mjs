// Records the page in the studio. Times on a tape are in seconds from when its audio started.
import { usualRate } from "./measures.mjs"

// This is quicker, for a test that doesn't measure the sound itself.
export const coarseRate = 8000

// Runs `perform` in the tab, as `tab.run` does. Gives the sound in each ear and in both together,
// what `perform` returned, and any files that it saved. `seconds` is the length of the blank tape.
export async function record(chromium, { tune, seconds, rate = usualRate, given }, perform) {
  const tab = await chromium.openTab({ tune, studio: { rate, seconds } })
  const noted = await tab.run(perform, { given })
  const channels = await tab.run(() => studio.finishTape())
  const [left, right] = channels.map(text => Float32Array.from(text.split(",")))
  const both = left.map((sample, i) => sample + right[i])
  return { left, right, both, noted, files: await tab.takeDownloads() }
}
