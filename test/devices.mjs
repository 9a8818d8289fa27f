#!/usr/bin/env node
// Listens to the built page on devices that differ in how they play sound.
import assert from "node:assert/strict"
import { after, test } from "node:test"
import { startChromium } from "./support/chromium.mjs"
import { assertBetween, record } from "./support/recording.mjs"

const chromium = await startChromium(process.env.SITE)
after(() => chromium.stop())

const opening = "dusk-100-9-104-10-88-a-504-1-44"

for (const buffer of [0.102, 0.171, 0.199]) {
  test(`with a sound buffer of ${buffer} s, the opening tune's beats are even`, async () => {
    const perform = async (person, buffer) => {
      person.setBuffer(buffer)
      await person.click("Play")
      await person.wait(48)

      // This tune's high notes ring on sharply enough for `strikeTimes` to count some twice.
      return person.readStartTimes()
    }

    const { noted: times } = await record(chromium, opening, 49, perform, buffer, 8000)
    const gaps = times.slice(1).map((time, i) => time - times[i])
    assert.equal(gaps.filter(gap => Math.abs(gap - 0.2 * Math.round(gap / 0.2)) > 0.005).length, 0)
    assert.equal(times.length, 140)
    assertBetween(0, times[0] - 0.125, 0.12 + 2 * buffer, "The sound's lag behind the light")
  })
}
