#!/usr/bin/env node
// Saves the longest and the loudest music that there is from the built page.
import assert from "node:assert/strict"
import { after, test } from "node:test"
import { startChromium } from "./support/chromium.mjs"
import { assertBetween, peak } from "./support/measures.mjs"
import { fullLoad } from "./support/tunes.mjs"
import { saveWav, wavRate } from "./support/wav.mjs"

const chromium = await startChromium(process.env.SITE)
after(() => chromium.stop())

test("the longest, fullest piece is ready in 30 s, and nothing reaches full scale", async () => {
  const began = performance.now()
  const longest = await saveWav(chromium, `haze-60${fullLoad}`, "piece")
  assertBetween(0, (performance.now() - began) / 1000, 30, "The wait")
  assertBetween(167.616, longest.left.length / wavRate, 167.618, "The length")

  const saved = [longest]
  for (const part of ["piece", "tune", "ghost"]) saved.push(await saveWav(chromium, `haze-160${fullLoad}`, part))
  for (const key of ["a", "ab"]) saved.push(await saveWav(chromium, `haze-${key}-160${fullLoad}`, "piece"))

  // Below 0.9, the limiter has done it all, and no peak has had to be rounded off.
  for (const { left, right } of saved) {
    for (const ear of [left, right]) assertBetween(0.3, peak(ear), 0.9, "The peak")
  }
})
