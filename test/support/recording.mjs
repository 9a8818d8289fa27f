// Records the page. Times are in seconds from when its audio started.
import { readFile } from "node:fs/promises"
import { usualRate } from "./measures.mjs"
import { run } from "./saved.mjs"

const studio = await readFile(new URL("studio.js", import.meta.url), "utf8")

// `perform` is sent to the tab as text, so it can only use `person`, `studio` and `given`.
export async function record(chromium, waybill, seconds, perform, given, tapeRate = usualRate) {
  const script = `${studio}\nopenStudio(${tapeRate}, ${seconds})`
  const call = `record(${perform}, ${JSON.stringify(given)})`
  const { noted: { channels, noted }, files } = await run(chromium, `/#${waybill}`, script, call)
  const [left, right] = channels.map(text => Float32Array.from(text.split(",")))
  return { left, right, both: left.map((sample, i) => sample + right[i]), noted, files }
}
