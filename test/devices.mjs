#!/usr/bin/env node
// Listens to the built page on devices that differ in how they play sound.
import assert from "node:assert/strict"
import { after, test } from "node:test"
import { startChromium } from "./support/chromium.mjs"
import { assertBetween, decibels, energy, unevenGaps } from "./support/measures.mjs"
import { coarseRate, record } from "./support/recording.mjs"
import { oneSlab, opening } from "./support/tunes.mjs"
import { saveWav, wavRate } from "./support/wav.mjs"

const chromium = await startChromium(process.env.SITE)
after(() => chromium.stop())

for (const buffer of [0.102, 0.171, 0.199]) {
  test(`with a sound buffer of ${buffer} s, the opening tune's beats are even`, async () => {
    const perform = async buffer => {
      studio.setBuffer(buffer)
      await person.click("Play")
      await studio.wait(48)

      // This tune's high notes ring on sharply enough for `strikeTimes` to count some twice.
      return studio.readStartTimes()
    }

    const take = { tune: opening, seconds: 49, rate: coarseRate, given: buffer }
    const { noted: times } = await record(chromium, take, perform)
    assert.deepEqual(unevenGaps(times, { tempo: 100 }), [])
    assert.equal(times.length, 140)
    assertBetween(0, times[0] - 0.125, 0.12 + 2 * buffer, "The sound's lag behind the light")
  })
}

test("with a sound buffer of 0.17 s, the beats are even again a second after a phone call", async () => {
  const take = { tune: opening, seconds: 16, rate: coarseRate }
  const { noted: times } = await record(chromium, take, async () => {
    studio.setBuffer(0.17)
    await person.click("Play")
    await studio.wait(3)
    studio.takePhoneCall()
    await studio.wait(2)
    studio.hangUp()
    await person.click("Play")
    const resumed = studio.readTape()
    await studio.wait(12)
    return studio.readStartTimes().filter(time => time > resumed + 1)
  })

  assertBetween(30, times.length, 36, "The number of notes")
  assert.deepEqual(unevenGaps(times, { tempo: 100 }), [])
})

test("one ring has its WAV's energy in each ear, at 48,000 Hz as at 44,100", async () => {
  const perform = async () => {
    await person.click("Play")
    studio.setFrameGaps([0.1])
    await studio.wait(6)
  }

  for (const key of ["a", "cs", "d", "f"]) {
    const tune = oneSlab({ key, tempo: 60 })
    const saved = await saveWav(chromium, tune, "tune")
    for (const rate of [48000, 44100]) {
      const page = await record(chromium, { tune, seconds: 7, rate }, perform)
      for (const ear of ["left", "right"]) {
        const louder = decibels(energy(saved[ear]) / wavRate) - decibels(energy(page[ear]) / rate)
        assertBetween(-0.3, louder, 0.3, `In ${key} at ${rate} Hz, the WAV's gain in the ${ear} ear`)
      }
    }
  }
})
