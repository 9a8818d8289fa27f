#!/usr/bin/env node
// Plays the built page in real time, through a real AudioContext. It needs a machine that's idle.
import assert from "node:assert/strict"
import { after, test } from "node:test"
import { setTimeout as sleep } from "node:timers/promises"
import { startChromium } from "../test/support/chromium.mjs"
import { assertBetween, unevenGaps } from "../test/support/measures.mjs"
import { fullLoad } from "../test/support/tunes.mjs"

const chromium = await startChromium(process.env.SITE)
after(() => chromium.stop())

// This runs in the tab. It makes the page's AudioContext with `options`, and notes when notes start.
async function pressPlay(options) {
  const Context = AudioContext, start = AudioBufferSourceNode.prototype.start
  window.startTimes = []
  window.AudioContext = function () { return window.audio = new Context(options) }
  AudioBufferSourceNode.prototype.start = function (time) {
    startTimes.push(time)
    start.call(this, time)
  }

  await person.click("Play")
}

for (const buffer of [0.1, 0.17]) {
  test(`with a buffer of ${buffer} s, the beats are even after the first second`, async () => {
    const tab = await chromium.openTab()
    await tab.run(pressPlay, { given: { latencyHint: buffer }, userGesture: true })
    const all = await tab.run(() => wallClock.wait(48).then(() => startTimes))
    const times = all.filter(time => time > all[0] + 1)
    assertBetween(130, times.length - 1, 140, "The number of gaps")
    assert.deepEqual(unevenGaps(times, { tempo: 100 }), [])
  })
}

test("hunting through the keys never runs the audio dry, and its load doesn't climb", async () => {
  const tab = await chromium.openTab({ tune: `haze-a-160${fullLoad}` })
  await tab.send("WebAudio.enable")
  await tab.run(pressPlay, { given: {}, userGesture: true })
  await tab.run(() => wallClock.wait(2).then(() => document.querySelector("select.key").focus()))
  const loads = []
  for (let press = 0; press < 66; press++) {
    const [key, windowsVirtualKeyCode] = press % 22 < 11 ? ["ArrowDown", 40] : ["ArrowUp", 38]
    tab.send("Input.dispatchKeyEvent", { type: "rawKeyDown", key, windowsVirtualKeyCode })
    loads.push(tab.readAudioLoad())
    await sleep(120)
    if (press === 54) assert.equal(await tab.run(() => document.querySelector("select.key").value), "ab")
  }

  const mean = async some => (await Promise.all(some)).reduce((sum, it) => sum + it) / some.length
  const [first, last] = [await mean(loads.slice(0, 4)), await mean(loads.slice(44))]
  assert.equal(await tab.run(() => wallClock.wait(1.5).then(() => audio.playbackStats.underrunDuration)), 0)
  assertBetween(0, last, first + 0.1, "The load in the last round")
})
