// Measures sound. Times are in seconds from the first sample, and full scale is 1.
import assert from "node:assert/strict"

// Whatever takes or gives a time here needs samples at this rate.
export const usualRate = 22050

export function assertBetween(low, value, high, what) {
  assert(low <= value && value <= high, `${what} is ${value}, and not from ${low} to ${high}`)
}

// The note can be heard, and is stronger than a quarter tone to either side of it.
export function assertPitch(samples, name, from, to) {
  const level = strength(samples, hertz(name), from, to)
  assertBetween(0.02, level, 1, `The strength of ${name}`)
  for (const ratio of [0.97, 1.03]) {
    const beside = strength(samples, hertz(name) * ratio, from, to)
    assertBetween(0, beside, level / 4, `The strength beside ${name}`)
  }
}

const noteNames = ["C", "C#", "D", "D#", "E", "F", "F#", "G", "G#", "A", "A#", "B"]

// Takes a note as a musician names it, such as "F#5".
export function hertz(name) {
  const semitones = noteNames.indexOf(name.slice(0, -1)) + 12 * Number(name.at(-1))
  return 440 * 2 ** ((semitones - 57) / 12)
}

export function between(samples, from, to) {
  if (from < 0 || to * usualRate > samples.length) throw new Error(`${from} to ${to} is off the tape.`)
  return samples.subarray(Math.round(from * usualRate), Math.round(to * usualRate))
}

export const peak = samples => samples.reduce((most, it) => Math.max(most, Math.abs(it)), 0)
export const energy = samples => samples.reduce((sum, it) => sum + it * it, 0)
export const decibels = energyRatio => 10 * Math.log10(energyRatio)

// This is the root mean square.
export const loudness = samples => Math.sqrt(energy(samples) / samples.length)

// The amplitude of one frequency. The stretch is faded in and out, or its neighbors would leak in.
export function strength(samples, frequency, from, to) {
  const stretch = between(samples, from, to)
  let x = 0, y = 0
  stretch.forEach((sample, i) => {
    const faded = sample * Math.sin((Math.PI * i) / stretch.length) ** 2
    x += faded * Math.cos((2 * Math.PI * frequency * i) / usualRate)
    y += faded * Math.sin((2 * Math.PI * frequency * i) / usualRate)
  })
  return (4 * Math.hypot(x, y)) / stretch.length
}

// When slabs were struck. The clink of stone bends the wave far more sharply than its ring does.
export function strikeTimes(samples) {
  const times = []
  for (let i = 2; i < samples.length; i++) {
    const bend = Math.abs(samples[i] - 2 * samples[i - 1] + samples[i - 2])
    if (bend > 0.06 && i / usualRate > (times.at(-1) ?? -1) + 0.15) times.push(i / usualRate)
  }
  return times
}

export function endOfSilence(samples, from) {
  return samples.findIndex((sample, i) => i > from * usualRate && Math.abs(sample) > 1e-3) / usualRate
}

// How sharply a repeated loop bends where its end meets its start, and in the 10 ms to either side.
export function bendsAtSeam(loop) {
  const bend = i => Math.abs(loop.at(i) - 2 * loop.at(i - 1) + loop.at(i - 2))
  const nearby = Array.from({ length: 441 }, (_, i) => [bend(-1 - i), bend(2 + i)]).flat()
  return { seam: Math.max(bend(0), bend(1)), nearby: Math.max(...nearby) }
}

// The gaps between notes that are more than 5 ms from a whole number of thirds of a beat.
export function unevenGaps(times, { tempo }) {
  const third = 60 / tempo / 3
  const gaps = times.slice(1).map((time, i) => time - times[i])
  return gaps.filter(gap => Math.abs(gap - third * Math.round(gap / third)) > 0.005)
}
