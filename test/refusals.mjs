#!/usr/bin/env node
// Checks what the built page does in browsers that refuse it something, as a page test's can't.
import assert from "node:assert/strict"
import { after, test } from "node:test"
import { startChromium } from "./support/chromium.mjs"
import { opening } from "./support/tunes.mjs"

const chromium = await startChromium(process.env.SITE)
after(() => chromium.stop())

for (const fault of ["no sound", "no room", "a recording that fails", "no workers"]) {
  test(`a browser with ${fault} says that it couldn't, and downloads nothing`, async () => {
    const perform = async fault => {
      const refuse = function () { throw new DOMException("No.", "NotSupportedError") }
      const worker = Worker
      if (fault === "no sound") {
        for (const name of ["AudioContext", "OfflineAudioContext", "AudioBuffer"]) delete window[name]
      } else if (fault === "no room") {
        window.AudioBuffer = refuse
      } else if (fault === "a recording that fails") {
        OfflineAudioContext.prototype.startRendering = async () => refuse()
      } else {
        window.Worker = function (_, options) { return new worker("/missing.js", options) }
      }

      await person.save("the tune as WAV")
      const said = document.querySelector(".toast").textContent
      window.Worker = worker
      await person.save("the tune as MIDI")
      return said
    }

    const tab = await chromium.openTab({ tune: opening })
    const noted = await tab.run(perform, { given: fault })
    const files = await tab.takeDownloads()
    assert.match(noted, /This browser couldn’t make the tune as WAV, so nothing was saved/)
    assert.deepEqual(files.map(it => it.name), [`salt-tune-31-${opening}.mid`])
  })
}

test("a browser that can't fetch the workers' script offers all six files, with no lengths", async () => {
  const tab = await chromium.openTab({ tune: opening })
  await tab.send("Network.enable")
  const offline = { offline: true, latency: 0, downloadThroughput: -1, uploadThroughput: -1 }
  await tab.send("Network.emulateNetworkConditions", offline)
  const seen = await tab.run(async () => {
    let hasFailed = false
    window.Worker = class extends Worker {
      constructor(...given) {
        super(...given)
        this.addEventListener("error", () => { hasFailed = true })
      }
    }

    await person.click("Save music")
    await wallClock.waitUntil(() => hasFailed)
    await wallClock.wait(0.2)
    return {
      parts: person.readAll(".choices strong"),
      lengths: person.readAll(".length"),
      enabled: person.readAll(".choices button:enabled").length,
    }
  })

  assert.deepEqual(seen, { parts: ["The piece", "The tune", "The ghost"], lengths: [], enabled: 6 })
})

test("a browser that refuses the clipboard has the link in its address bar, and says so", async () => {
  const tab = await chromium.openTab()
  const seen = await tab.run(async () => {
    const refuse = async () => { throw new DOMException("No.", "NotAllowedError") }
    navigator.clipboard.write = navigator.clipboard.writeText = refuse
    await person.click("Copy link")
    await wallClock.waitUntil(() => person.readAll(".toast").length > 0)
    await wallClock.wait(0.2)
    return { fragment: location.hash, messages: person.readAll(".toast") }
  })

  assert.equal(seen.fragment, `#31-${opening}`)
  assert.deepEqual(seen.messages, ["The link to this tune is in the address bar.×"])
})
