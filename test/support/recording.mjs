// Records the page, and measures what it played. Times are in seconds from when its audio started.
import assert from "node:assert/strict"
import { readFile } from "node:fs/promises"
import { run } from "./saved.mjs"

const rate = 22050
const studio = await readFile(new URL("studio.js", import.meta.url), "utf8")

// `perform` is sent to the tab as text, so it can only use `person` in studio.js, `desk` in desk.js,
// and `given`. The measures below only suit a tape at the usual rate.
export async function record(chromium, waybill, seconds, perform, given, tapeRate = rate) {
  const script = `${studio}\nopenStudio(${tapeRate}, ${seconds})`
  const call = `record(${perform}, ${JSON.stringify(given)})`
  const { noted: { channels, noted }, files } = await run(chromium, `/#${waybill}`, script, call)
  const [left, right] = channels.map(text => Float32Array.from(text.split(",")))
  return { left, right, both: left.map((sample, i) => sample + right[i]), noted, files }
}

export function assertBetween(low, value, high, what) {
  assert(low <= value && value <= high, `${what} is ${value}, and not from ${low} to ${high}`)
}

// The note can be heard, and is stronger than a quarter tone to either side of it.
export function assertPitch(samples, name, from, to) {
  const level = strength(samples, hertz(name), from, to)
  assertBetween(0.02, level, 1, `The strength of ${name}`)
  for (const ratio of [0.97, 1.03]) {
    const beside = strength(samples, hertz(name) * ratio, from, to)
    assertBetween(0, beside, level / 4, `The strength beside ${name}`)
  }
}

const noteNames = ["C", "C#", "D", "D#", "E", "F", "F#", "G", "G#", "A", "A#", "B"]

// Takes a note as a musician names it, such as "F#5".
export function hertz(name) {
  const semitones = noteNames.indexOf(name.slice(0, -1)) + 12 * Number(name.at(-1))
  return 440 * 2 ** ((semitones - 57) / 12)
}

function between(samples, from, to) {
  if (from < 0 || to * rate > samples.length) throw new Error(`${from} to ${to} is off the tape.`)
  return samples.subarray(Math.round(from * rate), Math.round(to * rate))
}

export function peak(samples, from, to) {
  return between(samples, from, to).reduce((most, sample) => Math.max(most, Math.abs(sample)), 0)
}

// The amplitude of one frequency. The stretch is faded in and out, or its neighbors would leak in.
export function strength(samples, frequency, from, to) {
  const stretch = between(samples, from, to)
  let x = 0, y = 0
  stretch.forEach((sample, i) => {
    const faded = sample * Math.sin((Math.PI * i) / stretch.length) ** 2
    x += faded * Math.cos((2 * Math.PI * frequency * i) / rate)
    y += faded * Math.sin((2 * Math.PI * frequency * i) / rate)
  })
  return (4 * Math.hypot(x, y)) / stretch.length
}

// When slabs were struck. The clink of stone bends the wave far more sharply than its ring does.
export function strikeTimes(samples) {
  const times = []
  for (let i = 2; i < samples.length; i++) {
    const bend = Math.abs(samples[i] - 2 * samples[i - 1] + samples[i - 2])
    if (bend > 0.06 && i / rate > (times.at(-1) ?? -1) + 0.15) times.push(i / rate)
  }
  return times
}

export function endOfSilence(samples, from) {
  return samples.findIndex((sample, i) => i > from * rate && Math.abs(sample) > 1e-3) / rate
}
