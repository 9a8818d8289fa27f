#!/usr/bin/env node
// Checks what the built page does while it makes a WAV, and how it cancels one.
import assert from "node:assert/strict"
import { after, test } from "node:test"
import { startChromium } from "./support/chromium.mjs"
import { assertBetween, peak, strikeTimes } from "./support/measures.mjs"
import { record } from "./support/recording.mjs"
import { onEveryCamel, opening } from "./support/tunes.mjs"
import { readWav, wavRate } from "./support/wav.mjs"

const chromium = await startChromium(process.env.SITE)
after(() => chromium.stop())

test("the page plays on evenly through a save, and sounds as it would have without one", async () => {
  const tune = `dusk-100${onEveryCamel("4")}`
  const perform = async saves => {
    await person.click("Play")
    await studio.wait(1)
    if (saves) await person.startSaving("the piece as WAV")
    await studio.wait(2)
    await person.finishSaving()
    await studio.wait(1.7)
  }

  const plain = await record(chromium, { tune, seconds: 5, given: false }, perform)
  const saving = await record(chromium, { tune, seconds: 5, given: true }, perform)
  assert.deepEqual(saving.files.map(it => it.name), [`salt-piece-24-${tune}.wav`])
  assert.equal(strikeTimes(saving.both).length, 8)
  assertBetween(0, peak(saving.both.map((it, i) => it - plain.both[i])), 1e-5, "The difference")
})

test("Clear doesn't change what's being made, Cancel downloads nothing, and Redo lasts", async () => {
  const tab = await chromium.openTab({ tune: opening })
  const noted = await tab.run(async () => {
    // Printing the halftone would take most of the time.
    document.querySelector(".photograph").style.display = "none"
    for (const name of ["Play", "Camel 1, rear slab 1", "Undo"]) await person.click(name)
    await person.save("the piece as WAV")
    for (const name of ["Redo", "Undo"]) await person.click(name)

    await person.startSaving("the piece as WAV")
    await person.click("Clear")
    const cleared = [person.readProgress(), person.findButton("Save music").disabled]
    await person.finishSaving()
    await person.click("Undo")

    // One is canceled while its notes are mixed, and the other while it's in the limiter.
    await person.startSaving("the piece as WAV")
    await wallClock.wait(0.3)
    await person.click("Cancel")
    const render = OfflineAudioContext.prototype.startRendering
    const limited = new Promise(resolve => {
      OfflineAudioContext.prototype.startRendering = function () {
        OfflineAudioContext.prototype.startRendering = render
        return person.click("Cancel").then(() => render.call(this)).finally(resolve)
      }
    })
    await person.startSaving("the ghost as WAV")
    await limited
    await person.save("the tune as WAV")
    return cleared
  })

  const files = await tab.takeDownloads()
  assert.deepEqual(noted, ["Making the piece as WAV…Cancel", true])
  const names = ["piece", "piece", "tune"].map(part => `salt-${part}-31-${opening}.wav`)
  assert.deepEqual(files.map(it => it.name), names)
  assert(files[1].bytes.equals(files[0].bytes), "The piece that was cleared is different.")
  assertBetween(103.91, readWav(files[1].bytes).left.length / wavRate, 103.93, "The length")
})

test("saving needs no frames or timers, which a hidden tab would hold back", async () => {
  const tab = await chromium.openTab({ tune: opening })
  await tab.run(async () => {
    await person.startSaving("the tune as WAV")
    window.requestAnimationFrame = window.setTimeout = () => 0
    await wallClock.waitUntil(() => person.downloads > 0)
  })

  const files = await tab.takeDownloads()
  assert.equal(readWav(files[0].bytes).left.length, 211680)
})
