#!/usr/bin/env node
// Changes keys and scales on the built page as fast as a person could, and checks that the old ones
// are damped in order, and leave the device no work.
import assert from "node:assert/strict"
import { after, test } from "node:test"
import { startChromium } from "./support/chromium.mjs"
import { assertBetween } from "./support/measures.mjs"
import { coarseRate, record } from "./support/recording.mjs"
import { fullLoad, keys, onEveryCamel } from "./support/tunes.mjs"

const chromium = await startChromium(process.env.SITE)
after(() => chromium.stop())

// Each camel has a slab on the beat, and another just after.
const twoSlabsEach = onEveryCamel("21")

test("hunting through the keys over eighty slabs keeps two echoes at work, at most", async () => {
  const perform = async keys => {
    await person.click("Play")
    let most = 0
    for (let press = 1; press <= 66; press++) {
      await person.choose("Key", keys[11 - Math.abs(11 - (press % 22))])
      await studio.wait(0.12)
      most = Math.max(most, studio.countWired(ConvolverNode))
    }

    return most
  }

  const tune = `haze-a-160${fullLoad}`
  const { noted } = await record(chromium, { tune, seconds: 11, rate: coarseRate, given: keys }, perform)
  assertBetween(1, noted, 2, "The number of echoes")
})

for (const [seed, buffer] of [[1, 0], [2, 0.171], [3, 0.04]]) {
  test(`no steps, however fast, leave the device with more work than it began with: seed ${seed}`, async () => {
    const perform = async ({ seed, buffer, twoSlabsEach }) => {
      const pick = all => all[(seed = (seed * 48271) % 2147483647) % all.length]
      const clickIfEnabled = name => person.findButton(name).disabled || person.click(name)
      const steps = [
        () => person.choose("Key", pick(["a", "c", "d", "eb", "fs", "ab"])),
        () => person.choose("Scale", pick(["dusk", "noon", "haze"])),
        () => clickIfEnabled(pick(["Undo", "Redo", "New load", "Camel 1, rear slab 2"])),
        () => document.querySelector(".play").click(),
        () => { location.hash = `${pick(["noon-b", "haze-g"])}-160${twoSlabsEach}` },
        () => studio.lookAway(0.3),
        async () => {
          studio.takePhoneCall()
          await studio.wait(0.05)
          studio.hangUp()
          await person.click("Play")
        },
      ]

      // Each note has a source and a panner, which the browser lets go when the note ends.
      const countWork = () =>
        studio.countWired(AudioNode) - studio.countWired(AudioBufferSourceNode) - studio.countWired(StereoPannerNode)
      studio.setBuffer(buffer)
      await person.click("Play")
      await studio.wait(0.5)
      const counts = [countWork()]
      for (let round = 0; round < 4; round++) {
        for (let i = 0; i < 20; i++) {
          await pick([...steps, steps[0], steps[1]])()
          await studio.wait(pick([0.01, 0.05, 0.2]))
        }

        if (document.querySelector(".play").textContent === "Pause") await person.click("Pause")
        await studio.wait(0.2 + 2 * buffer)
        counts.push(countWork())
        await person.click("Play")
      }

      return counts
    }

    const tune = `dusk-160${twoSlabsEach}`
    const given = { seed, buffer, twoSlabsEach }
    const { noted } = await record(chromium, { tune, seconds: 20, rate: coarseRate, given }, perform)
    assert.deepEqual(noted, noted.map(() => noted[0]))
  })
}

test("after a stall, no note starts before an earlier one, whose key might still be sounding", async () => {
  const perform = async () => {
    await person.click("Play")
    for (let stall = 0; stall < 8; stall++) {
      studio.setFrameGaps([0.25])
      await studio.wait(0.2)
      studio.setFrameGaps([0.01 + 0.001 * stall])
      await studio.wait(0.9)
    }

    return studio.readStartTimes()
  }

  const tune = `dusk-160${twoSlabsEach}`
  const { noted } = await record(chromium, { tune, seconds: 11, rate: coarseRate }, perform)
  assertBetween(45, noted.length, 55, "The number of notes")
  assert.deepEqual(noted.filter((time, i) => time < noted[i - 1]), [])
})
