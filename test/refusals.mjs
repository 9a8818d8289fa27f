#!/usr/bin/env node
// Checks what the built page does in browsers that refuse it something, as a page test's can't.
import assert from "node:assert/strict"
import { after, test } from "node:test"
import { startChromium } from "./support/chromium.mjs"
import { opening } from "./support/tunes.mjs"

const chromium = await startChromium(process.env.SITE)
after(() => chromium.stop())

for (const fault of ["no sound", "no room", "a recording that fails", "no workers"]) {
  test(`a browser with ${fault} says that it couldn't, and downloads nothing`, async () => {
    const perform = async fault => {
      const refuse = function () { throw new DOMException("No.", "NotSupportedError") }
      const worker = Worker
      if (fault === "no sound") {
        for (const name of ["AudioContext", "OfflineAudioContext", "AudioBuffer"]) delete window[name]
      } else if (fault === "no room") {
        window.AudioBuffer = refuse
      } else if (fault === "a recording that fails") {
        OfflineAudioContext.prototype.startRendering = async () => refuse()
      } else {
        window.Worker = function (_, options) { return new worker("/missing.js", options) }
      }

      await person.save("the tune as WAV")
      const said = document.querySelector(".toast").textContent
      window.Worker = worker
      await person.save("the tune as MIDI")
      return said
    }

    const tab = await chromium.openTab({ tune: opening })
    const noted = await tab.run(perform, { given: fault })
    const files = await tab.takeDownloads()
    assert.match(noted, /This browser couldn’t make the tune as WAV, so nothing was saved/)
    assert.deepEqual(files.map(it => it.name), [`salt-tune-31-${opening}.mid`])
  })
}
