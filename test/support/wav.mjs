// Saves a WAV file from the page, and reads it as a player would.
import assert from "node:assert/strict"

export const wavRate = 44100

export async function saveWav(chromium, tune, part) {
  const tab = await chromium.openTab({ tune })
  await tab.run(what => person.save(what), { given: `the ${part} as WAV` })
  const files = await tab.takeDownloads()
  assert.deepEqual(files.map(it => it.name), [`salt-${part}-${tune.length}-${tune}.wav`])
  return readWav(files[0].bytes)
}

// Full scale is 1. `both` is at half the rate, which is what measures.mjs takes.
export function readWav(bytes) {
  assert.equal(bytes.toString("ascii", 0, 4) + bytes.toString("ascii", 8, 16), "RIFFWAVEfmt ")
  assert.deepEqual([20, 22, 34].map(at => bytes.readUInt16LE(at)), [1, 2, 16])
  const fields = [4, 24, 40].map(at => bytes.readUInt32LE(at))
  assert.deepEqual(fields, [bytes.length - 8, wavRate, bytes.length - 44])
  const [left, right] = [44, 46].map(first =>
    new Float32Array((bytes.length - 44) / 4).map((_, i) => bytes.readInt16LE(first + 4 * i) / 32768)
  )
  const both = new Float32Array(left.length >> 1).map((_, i) => left[2 * i] + right[2 * i])
  return { left, right, both }
}
