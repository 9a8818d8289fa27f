#!/usr/bin/env node
// Checks how long the built page takes to make a WAV, what it does meanwhile, and how it gives up.
import assert from "node:assert/strict"
import { after, test } from "node:test"
import { startChromium } from "./support/chromium.mjs"
import { assertBetween, peak, strikeTimes } from "./support/measures.mjs"
import { record } from "./support/recording.mjs"
import { fullLoad, onEveryCamel, opening } from "./support/tunes.mjs"
import { readWav, saveWav, wavRate } from "./support/wav.mjs"

const chromium = await startChromium(process.env.SITE)
after(() => chromium.stop())

test("the longest, fullest piece is ready in 30 s, and nothing reaches full scale", async () => {
  const began = performance.now()
  const longest = await saveWav(chromium, `haze-60${fullLoad}`, "piece")
  assertBetween(0, (performance.now() - began) / 1000, 30, "The wait")
  assertBetween(167.616, longest.left.length / wavRate, 167.618, "The length")

  const saved = [longest]
  for (const part of ["piece", "tune", "ghost"]) saved.push(await saveWav(chromium, `haze-160${fullLoad}`, part))
  for (const key of ["a", "ab"]) saved.push(await saveWav(chromium, `haze-${key}-160${fullLoad}`, "piece"))

  // Below 0.9, the limiter has done it all, and no peak has had to be rounded off.
  for (const { left, right } of saved) {
    for (const ear of [left, right]) assertBetween(0.3, peak(ear), 0.9, "The peak")
  }
})

test("the page plays on evenly through a save, and sounds as it would have without one", async () => {
  const tune = `dusk-100${onEveryCamel("4")}`
  const perform = async saves => {
    await person.click("Play")
    await studio.wait(1)
    if (saves) await person.startSaving("the piece as WAV")
    await studio.wait(2)
    await person.finishSaving()
    await studio.wait(1.7)
  }

  const plain = await record(chromium, { tune, seconds: 5, given: false }, perform)
  const saving = await record(chromium, { tune, seconds: 5, given: true }, perform)
  assert.deepEqual(saving.files.map(it => it.name), [`salt-piece-24-${tune}.wav`])
  assert.equal(strikeTimes(saving.both).length, 8)
  assertBetween(0, peak(saving.both.map((it, i) => it - plain.both[i])), 1e-5, "The difference")
})

test("Clear doesn't change what's being made, Cancel downloads nothing, and Redo lasts", async () => {
  const tab = await chromium.openTab({ tune: opening })
  const noted = await tab.run(async () => {
    // Printing the halftone would take most of the time.
    document.querySelector(".photograph").style.display = "none"
    for (const name of ["Play", "Camel 1, rear slab 1", "Undo"]) await person.click(name)
    await person.save("the piece as WAV")
    for (const name of ["Redo", "Undo"]) await person.click(name)

    await person.startSaving("the piece as WAV")
    await person.click("Clear")
    const cleared = [person.readProgress(), person.findButton("Save music").disabled]
    await person.finishSaving()
    await person.click("Undo")

    // One is canceled while its notes are mixed, and the other while it's in the limiter.
    await person.startSaving("the piece as WAV")
    await wallClock.wait(0.3)
    await person.click("Cancel")
    const render = OfflineAudioContext.prototype.startRendering
    const limited = new Promise(resolve => {
      OfflineAudioContext.prototype.startRendering = function () {
        OfflineAudioContext.prototype.startRendering = render
        return person.click("Cancel").then(() => render.call(this)).finally(resolve)
      }
    })
    await person.startSaving("the ghost as WAV")
    await limited
    await person.save("the tune as WAV")
    return cleared
  })

  const files = await tab.takeDownloads()
  assert.deepEqual(noted, ["Making the piece as WAV…Cancel", true])
  const names = ["piece", "piece", "tune"].map(part => `salt-${part}-31-${opening}.wav`)
  assert.deepEqual(files.map(it => it.name), names)
  assert(files[1].bytes.equals(files[0].bytes), "The piece that was cleared is different.")
  assertBetween(103.91, readWav(files[1].bytes).left.length / wavRate, 103.93, "The length")
})

test("saving needs no frames or timers, which a hidden tab would hold back", async () => {
  const tab = await chromium.openTab({ tune: opening })
  await tab.run(async () => {
    await person.startSaving("the tune as WAV")
    window.requestAnimationFrame = window.setTimeout = () => 0
    await wallClock.waitUntil(() => person.downloads > 0)
  })

  const files = await tab.takeDownloads()
  assert.equal(readWav(files[0].bytes).left.length, 211680)
})

for (const fault of ["no sound", "no room", "a recording that fails", "no workers"]) {
  test(`a browser with ${fault} says that it couldn't, and downloads nothing`, async () => {
    const perform = async fault => {
      const refuse = function () { throw new DOMException("No.", "NotSupportedError") }
      const worker = Worker
      if (fault === "no sound") {
        for (const name of ["AudioContext", "OfflineAudioContext", "AudioBuffer"]) delete window[name]
      } else if (fault === "no room") {
        window.AudioBuffer = refuse
      } else if (fault === "a recording that fails") {
        OfflineAudioContext.prototype.startRendering = async () => refuse()
      } else {
        window.Worker = function (_, options) { return new worker("/missing.js", options) }
      }

      await person.save("the tune as WAV")
      const said = document.querySelector(".toast").textContent
      window.Worker = worker
      await person.save("the tune as MIDI")
      return said
    }

    const tab = await chromium.openTab({ tune: opening })
    const noted = await tab.run(perform, { given: fault })
    const files = await tab.takeDownloads()
    assert.match(noted, /This browser couldn’t make the tune as WAV, so nothing was saved/)
    assert.deepEqual(files.map(it => it.name), [`salt-tune-31-${opening}.mid`])
  })
}
