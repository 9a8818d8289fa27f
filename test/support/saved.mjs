// Saves music from the page, and reads a WAV file as a player would.
import assert from "node:assert/strict"
import { readFile } from "node:fs/promises"

export const wavRate = 44100
const person = await readFile(new URL("person.js", import.meta.url), "utf8")

// Runs `script` before the page, and then `call`. Gives its value, and the files that were saved.
export function run(chromium, address, script, call) {
  const counted = `${call}.then(noted => ({ noted, count: person.downloads }))`

  // Closing the tab would lose a download that has only just been asked for.
  return chromium.evaluate(address, `${person}\n${script}`, counted, async ({ noted, count }) => {
    const files = []
    while (files.length < count) files.push(await chromium.takeDownload())
    return { noted, files }
  })
}

// `perform` is sent to the tab as text, so it can only use `person` in person.js, and `given`.
export function visit(chromium, address, perform, given) {
  const call = `wallClock.waitUntil(() => person.findButton('Play')).then(() => (${perform})(${JSON.stringify(given)}))`
  return run(chromium, address, "", call)
}

export async function saveWav(chromium, waybill, part) {
  const { files } = await visit(chromium, `/#${waybill}`, it => person.save(`the ${it} as WAV`), part)
  assert.deepEqual(files.map(it => it.name), [`salt-${part}-${waybill.length}-${waybill}.wav`])
  return readWav(files[0].bytes)
}

// Full scale is 1. `both` is at half the rate, which is what measures.mjs takes.
export function readWav(bytes) {
  assert.equal(bytes.toString("ascii", 0, 4) + bytes.toString("ascii", 8, 16), "RIFFWAVEfmt ")
  assert.deepEqual([20, 22, 34].map(at => bytes.readUInt16LE(at)), [1, 2, 16])
  const fields = [4, 24, 40].map(at => bytes.readUInt32LE(at))
  assert.deepEqual(fields, [bytes.length - 8, wavRate, bytes.length - 44])
  const [left, right] = [44, 46].map(first =>
    new Float32Array((bytes.length - 44) / 4).map((_, i) => bytes.readInt16LE(first + 4 * i) / 32768)
  )
  const both = new Float32Array(left.length >> 1).map((_, i) => left[2 * i] + right[2 * i])
  return { left, right, both }
}
