#!/usr/bin/env node
// Saves WAV files from the built page, with its real workers and Web Audio, and listens to them.
import assert from "node:assert/strict"
import { after, test } from "node:test"
import { startChromium } from "./support/chromium.mjs"
import {
  assertBetween, assertPitch, bendsAtSeam, between, decibels, endOfSilence, energy, loudness, peak,
  strikeTimes,
} from "./support/measures.mjs"
import { record } from "./support/recording.mjs"
import { fullLoad, oneSlab } from "./support/tunes.mjs"
import { readWav, saveWav, wavRate } from "./support/wav.mjs"

const chromium = await startChromium(process.env.SITE)
after(() => chromium.stop())

// This is over a tenth of a second.
const loudnessFrom = (samples, first) => loudness(samples.subarray(first, first + wavRate / 10))

// When the one slab of `oneSlab` sounds in its piece, at a tempo of 120.
const rings = [0, 4, 8, 12.309, 17.119, 22.428, 28.238, 34.547, 41.356, 48.666]
const hums = [56.475, 64.475, 72.475]

test("a piece that's saved before the first touch has its notes, and wakes nothing", async () => {
  const tune = oneSlab({ tempo: 120 })
  const tab = await chromium.openTab({ tune })
  const noted = await tab.run(async () => {
    let wakings = 0
    window.AudioContext = function () { wakings++ }
    const readPage = () => [location.href, localStorage.length, document.querySelector("main").innerHTML]
    await person.click("Save music")
    await person.click("Save music")
    const before = readPage()
    await person.save("the piece as WAV")
    return { wakings, before, afterward: readPage() }
  })

  const files = await tab.takeDownloads()
  assert.equal(noted.wakings, 0)
  assert.deepEqual(noted.afterward, noted.before)
  assert.deepEqual(files.map(it => it.name), [`salt-piece-24-${tune}.wav`])
  const { left, right, both } = readWav(files[0].bytes)
  const times = strikeTimes(both)
  assert.equal(times.length, 10, `Slabs were struck at ${times}`)
  const loudnessAt = time => loudnessFrom(left, Math.round(time * wavRate))
  rings.forEach((due, i) => {
    assertBetween(-0.002, times[i] - due, 0.002, `The lateness of ring ${i + 1}`)
    assertPitch(both, "D5", due, due + 0.2)
    const share = loudnessAt(due) / loudnessAt(8)
    assertBetween(0.98, share, 1.02, `The loudness of ring ${i + 1}, beside the third,`)
  })

  for (const due of hums) {
    assertBetween(0, endOfSilence(both, due - 0.3) - due, 0.005, "The lateness of a hum")
    assertPitch(both, "D3", due, due + 0.8)
  }

  assertBetween(1.5, peak(left) / peak(right), 3, "The lean to the left")
  assertBetween(80.474, left.length / wavRate, 80.476, "The length")
  for (const ear of [left, right]) assert.equal(peak(ear.subarray(-wavRate / 4)), 0)
})

test("a piece in G has ten rings and three hums, five semitones up, at the same times", async () => {
  const { both } = await saveWav(chromium, oneSlab({ key: "g", tempo: 120 }), "piece")
  const times = strikeTimes(both)
  assert.equal(times.length, 10, `Slabs were struck at ${times}`)
  rings.forEach((due, i) => {
    assertBetween(-0.002, times[i] - due, 0.002, `The lateness of ring ${i + 1}`)
    assertPitch(both, "G5", due, due + 0.2)
  })

  for (const due of hums) {
    assertBetween(0, endOfSilence(both, due - 0.3) - due, 0.005, "The lateness of a hum")
    assertPitch(both, "G3", due, due + 0.8)
  }
})

test("the lowest note there is, and the highest, are saved at their pitches", async () => {
  for (const [waybill, due, ring, hum] of [
    ["noon-a-120-0-0-0-0-0-0-0-401", 3.5, "B3", "B1"],
    ["dusk-ab-120-10-0-0-0-0-0-0-0", 0, "F#6", "F#4"],
  ]) {
    assertPitch((await saveWav(chromium, waybill, "tune")).both, ring, due, due + 0.45)

    // A quarter tone from so low a hum takes longer to tell apart than its loop has left.
    const { both } = await saveWav(chromium, waybill, "ghost")
    assertPitch(Float32Array.from([...both, ...both]), hum, 2 * due, 2 * due + 1.4)
  }
})

test("a loop is eight beats long, to the nearest sample", async () => {
  for (const [tempo, tune, ghost] of [[120, 176400, 352800], [97, 218227, 436454]]) {
    for (const [part, length] of Object.entries({ tune, ghost })) {
      const { left } = await saveWav(chromium, oneSlab({ tempo }), part)
      assert.equal(left.length, length)
    }
  }
})

function assertNoClick({ left, right }) {
  for (const { seam, nearby } of [left, right].map(bendsAtSeam)) {
    assertBetween(0, seam, nearby + 2 / 32768, "The bend at the seam")
  }
}

test("a loop begins with the rest of its last note, and the piece with silence", async () => {
  const waybill = "noon-120-0-0-0-0-0-0-0-600"
  const tune = await saveWav(chromium, waybill, "tune")
  assertBetween(3.665, strikeTimes(tune.both)[0], 3.669, "The time of the ring")
  assertPitch(tune.both, "D5", 0, 0.3)
  const ghost = await saveWav(chromium, waybill, "ghost")
  assertBetween(7.333, endOfSilence(ghost.both, 6.5), 7.338, "The time of the hum")
  assertPitch(ghost.both, "D3", 0, 0.8)
  for (const loop of [tune, ghost]) assertNoClick(loop)

  const piece = await saveWav(chromium, waybill, "piece")
  assert.equal(peak(between(piece.both, 0, 3.666)), 0)
  assertBetween(3.665, strikeTimes(piece.both)[0], 3.669, "The time of the first ring")
})

test("a loop has no click even where the limiter is hard at work", async () => {
  for (const tempo of [131, 157, 160]) {
    for (const part of ["tune", "ghost"]) {
      assertNoClick(await saveWav(chromium, `haze-${tempo}-0${"-3ff".repeat(7)}`, part))
    }
  }
})

test("each moment of a loop is as loud in each ear as the page is, on its third pass", async () => {
  for (const tune of ["dusk-160-9-0-0-0-0-0-0-644", `haze-160${fullLoad}`]) {
    const perform = async () => {
      await person.click("Play")
      await studio.wait(9.4)
    }

    const page = await record(chromium, { tune, seconds: 10, rate: wavRate }, perform)
    const loop = await saveWav(chromium, tune, "tune")
    const thirdPass = page.left.findIndex(it => Math.abs(it) > 1e-3) + 6 * wavRate
    for (const ear of ["left", "right"]) {
      for (let at = 0; at < 3 * wavRate; at += wavRate / 10) {
        const share = loudnessFrom(loop[ear], at) / loudnessFrom(page[ear], thirdPass + at)
        assertBetween(0.97, share, 1.03, `The ${ear} ear's loudness at ${at / wavRate} s`)
      }
    }
  }
})

test("one ring has the loudness and the lean in each key that saved files have always had", async () => {
  let inA
  for (const [key, softer, lean] of [["a", 0, 8.6], ["cs", 4.9, 2.3], ["d", 0.4, 10.7], ["f", 5.2, 0.3]]) {
    const saved = await saveWav(chromium, oneSlab({ key, tempo: 60 }), "tune")
    const [left, right] = [energy(saved.left), energy(saved.right)]
    inA ??= left + right
    assertBetween(-0.3, decibels(inA / (left + right)) - softer, 0.3, "The change in its loudness")
    assertBetween(-0.3, decibels(left / right) - lean, 0.3, "The change in its lean")
  }
})
