#!/usr/bin/env node
// Listens to the built page, since a page test can't hear past the Speaker port.
import assert from "node:assert/strict"
import { after, test } from "node:test"
import { startChromium } from "./support/chromium.mjs"
import {
  assertBetween, assertPitch, between, endOfSilence, hertz, peak, strength, strikeTimes,
} from "./support/measures.mjs"
import { record } from "./support/recording.mjs"
import { fullLoad, keys, onEveryCamel } from "./support/tunes.mjs"

const chromium = await startChromium(process.env.SITE)
after(() => chromium.stop())

test("each slab rings at its own pitch, on its beat and from its side, twice over", async () => {
  const notes = ["D5", "G5", "C6", "F5", "A4", "A5"]
  const thirdsOfBeats = [0, 3, 4, 10, 15, 22]
  const tune = "dusk-100-1-204-0-40-0-404-0-100"
  const tape = await record(chromium, { tune, seconds: 10 }, async () => {
    await person.click("Play")
    await studio.wait(9.6)
  })

  const times = strikeTimes(tape.both)
  assert.equal(times.length, 12, `Slabs were struck at ${times}`)

  // The light takes an eighth of a second to reach the first slab.
  assertBetween(0, times[0] - 0.125, 0.12, "The sound's lag behind the light")
  times.forEach((time, i) => {
    const due = times[0] + 4.8 * Math.floor(i / 6) + 0.2 * thirdsOfBeats[i % 6]
    assertBetween(-0.002, time - due, 0.002, `The lateness of note ${i + 1}`)
    assertPitch(tape.both, notes[i % 6], time, time + 0.2)
  })

  const onset = (ear, time) => peak(between(ear, time, time + 0.05))
  const leaning = time => onset(tape.right, time) / onset(tape.left, time)
  assertBetween(0.2, leaning(times[0]), 0.7, "The first note's lean to the right")
  assertBetween(1.4, leaning(times[5]), 5, "The last note's lean to the right")
})

test("at seven frames a second, the beats are even by the second pass", async () => {
  const tune = `dusk-100${onEveryCamel("4")}`
  const { both } = await record(chromium, { tune, seconds: 11 }, async () => {
    await person.click("Play")
    studio.setFrameGaps([0.13, 0.22, 0.08, 0.15, 0.18, 0.1, 0.12])
    await studio.wait(9.6)
  })

  const times = strikeTimes(both)
  assert.equal(times.length, 16, `Slabs were struck at ${times}`)
  for (let i = 8; i < 16; i++) {
    assertBetween(0.598, times[i] - times[i - 1], 0.602, `The length of beat ${i}`)
    assertBetween(0, times[i] - 0.125 - 0.6 * i, 0.3, `The lag of note ${i + 1}`)
  }
})

test("the first slab that's hung is heard at once, rings out after Pause, and echoes", async () => {
  const tune = "noon-100-0-0-0-0-0-0-0-0"
  const { both } = await record(chromium, { tune, seconds: 6 }, async () => {
    await person.click("Camel 8, rear slab 3")
    await person.click("Pause")
    await studio.wait(5.5)
  })

  assertBetween(0, strikeTimes(both)[0], 0.06, "The time of the knock")
  assertPitch(both, "F#5", 0.3, 0.6)
  assertBetween(1e-3, peak(between(both, 1.3, 1.5)), 0.1, "The end of the ring")
  assertBetween(1e-4, peak(between(both, 1.9, 2.2)), 0.02, "The echo")
  assertBetween(0, peak(between(both, 4.6, 5.5)), 1e-6, "What's left")
})

test("a slab rings just above the sand, and then hums that same note", async () => {
  const tune = "noon-100-0-0-0-0-0-0-0-4"
  const { both } = await record(chromium, { tune, seconds: 13 }, async () => {
    await person.click("Play")

    // From here, the light reaches the leader's slab just before it lands.
    await studio.wait(2.01)
    await person.click("Let the caravan arrive")
    await studio.wait(10.5)
  })

  const [ring, hum] = [endOfSilence(both, 0), endOfSilence(both, 9)]
  for (const time of [ring, hum]) assertPitch(both, "F#3", time, time + 0.8)
  const suddenness = time =>
    peak(between(both, time, time + 0.015)) / peak(between(both, time, time + 1))
  assertBetween(0.9, suddenness(ring), 1, "The ring's suddenness")
  assertBetween(0, suddenness(hum), 0.3, "The hum's suddenness")
  assertBetween(0.01, peak(between(both, hum + 2, hum + 2.5)), 0.1, "The hum, two seconds on,")
})

test("all eighty slabs at the fastest tempo are loud, but don't clip", async () => {
  for (const tuning of ["dusk", "dusk-a", "dusk-ab"]) {
    const tune = `${tuning}-160${fullLoad}`
    const { left, right } = await record(chromium, { tune, seconds: 7 }, async () => {
      await person.click("Play")
      await studio.wait(6.5)
    })

    for (const ear of [left, right]) assertBetween(0.3, peak(between(ear, 0, 6.5)), 0.99, "The peak")
  }
})

for (const [setting, word, note] of [["Scale", "noon", "E3"], ["Key", "eb", "F#3"]]) {
  test(`a hum, echo and all, has stopped when one begins after a change of ${setting}`, async () => {
    const perform = async ({ setting, word }) => {
      await person.click("Let the caravan arrive")

      // By now both camels' slabs are on the sand, and the light is between the two.
      await studio.wait(6.4)
      await person.choose(setting, word)
      await studio.wait(2.5)
    }

    const tune = "dusk-160-0-0-0-0-0-0-42-42"
    const { both } = await record(chromium, { tune, seconds: 12, given: { setting, word } }, perform)
    assertPitch(both, "F3", 6.0, 6.45)
    assertPitch(both, note, 6.7, 8.3)
    assertBetween(0, strength(both, hertz("F3"), 6.7, 7.7), 3e-4, "What's left of F3")
  })
}

test("with a new key for each beat, every note is in its key, and on its beat", async () => {
  const perform = async keys => {
    await person.click("Play")
    for (const [beat, key] of keys.entries()) {
      await person.choose("Key", key)
      await studio.waitUntil(() => studio.readTape() > 0.6 * beat + 0.4)
    }
  }

  const tune = `dusk-100${onEveryCamel("1")}`
  const { both } = await record(chromium, { tune, seconds: 8, given: keys }, perform)
  const notes = ["A4", "A#4", "B4", "C5", "C#5", "D5", "D#5", "E5", "F5", "F#5", "G5", "G#5"]
  const times = strikeTimes(both)
  assert.equal(times.length, 12, `Slabs were struck at ${times}`)
  times.forEach((time, i) => {
    assertBetween(-0.002, time - times[0] - 0.6 * i, 0.002, `The lateness of note ${i + 1}`)
    assertPitch(both, notes[i], time, time + 0.2)
  })
})

test("damping takes a fiftieth of a second, and spares the notes that follow", async () => {
  const tune = "dusk-100-10-408-1-0-0-0-0-0"
  const { both } = await record(chromium, { tune, seconds: 3 }, async () => {
    await person.click("Play")
    await studio.wait(0.4)
    await person.choose("Scale", "noon")
    await studio.wait(1.5)
  })

  const [first, second, third] = strikeTimes(both)
  assertPitch(both, "C6", first, first + 0.2)
  assertPitch(both, "C6", second - 0.15, second - 0.02)
  assertBetween(0, strength(both, hertz("C6"), second + 0.02, second + 0.06), 1e-3, "The old note")
  assertPitch(both, "B4", third, third + 0.3)
  assertPitch(both, "D5", third, third + 0.3)
})

test("a phone call pauses the tune, and Play goes on with no note missed or saved up", async () => {
  const tune = "dusk-100-0-4-4-4-0-0-1-0"
  const { both } = await record(chromium, { tune, seconds: 5 }, async () => {
    await person.click("Play")
    await studio.wait(0.3)
    studio.takePhoneCall()
    await studio.wait(2.4)
    studio.hangUp()
    await person.click("Play")
    await studio.wait(4)
  })

  // The tape has none of the call.
  const times = strikeTimes(both)
  assert.equal(times.length, 4, `Slabs were struck at ${times}`)
  for (const [i, beat] of [1, 2, 3, 6].entries()) {
    assertBetween(0, times[i] - 0.125 - 0.6 * beat, 0.12, `The lag of note ${i + 1}`)
    assertPitch(both, beat === 6 ? "D5" : "G5", times[i], times[i] + 0.2)
  }
})

test("a slab that's hung while paused is heard, even after a phone call", async () => {
  const tune = "dusk-100-0-0-0-0-0-0-0-0"
  const { both } = await record(chromium, { tune, seconds: 2 }, async () => {
    await person.click("Play")
    await studio.wait(0.3)
    await person.click("Pause")
    studio.takePhoneCall()
    await studio.wait(1)
    studio.hangUp()
    await person.click("Camel 8, rear slab 1")
    await studio.wait(1)
  })

  assertPitch(both, "D5", 0.35, 0.6)
})

test("no slab glows in the silence of a phone call", async () => {
  const tune = "dusk-100-0-4-4-4-0-0-0-0"
  await record(chromium, { tune, seconds: 1 }, async () => {
    await person.click("Play")
    await studio.wait(0.3)
    studio.takePhoneCall()
    await studio.wait(2)
    person.seeNoGlow()
  })
})

test("asking for sound during a phone call doesn't save up its notes", async () => {
  const tune = "dusk-100-0-4-4-0-1-0-0-0"
  const { both } = await record(chromium, { tune, seconds: 3 }, async () => {
    await person.click("Play")
    await studio.wait(0.3)
    studio.takePhoneCall()
    await person.click("Let the caravan arrive")
    await studio.wait(3.5)
    studio.hangUp()
    await studio.wait(1.5)
  })

  // The light waited two seconds, and passed two slabs in silence. The third was 0.7 seconds off.
  const next = endOfSilence(both, 0)
  assertBetween(0.9, next, 1.2, "The time of the next sound")
  assertPitch(both, "D5", next, next + 0.2)
})

test("five hums that a phone call cut off are gone, until the light comes round", async () => {
  const tune = "dusk-160-1f-0-0-0-0-0-0-0"
  const { both, noted } = await record(chromium, { tune, seconds: 70 }, async () => {
    await person.click("Let the caravan arrive")
    studio.setFrameGaps([0.25])
    await studio.waitUntil(() => person.readCaption().startsWith("Set down"))
    await studio.waitUntil(() => person.countGlows() === 0)
    studio.setFrameGaps([0.04])
    await studio.waitUntil(() => person.countGlows() === 5)
    await studio.wait(0.4)
    studio.takePhoneCall()
    await studio.wait(8)
    studio.hangUp()
    await person.click("Play")
    const resumed = studio.readTape()
    await studio.waitUntil(() => person.countGlows() > 0)
    const [struck, glows] = [studio.readTape(), person.countGlows()]
    await studio.wait(1.2)
    return { resumed, struck, glows }
  })

  const { resumed, struck, glows } = noted
  assertBetween(5.5, struck - resumed, 5.7, "The wait for the next glow")
  assertBetween(0, peak(between(both, resumed, struck)), 1e-6, "The sound before it")
  assert.equal(glows, 5)
  for (const note of ["D3", "F3", "G3", "A3", "C4"]) assertPitch(both, note, struck, struck + 1.1)
})

// The first slab is struck an eighth of a second in, and heard a moment later.
const moments = { "about to sound": 0.14, "ringing": 0.5, "only an echo": 2.1 }

for (const [moment, seconds] of Object.entries(moments)) {
  for (const page of ["playing", "paused", "hidden"]) {
    test(`a call ends a note that's ${moment} on a ${page} page, and spares the next`, async () => {
      const perform = async ({ seconds, page }) => {
        await person.click("Play")
        await studio.wait(seconds)
        if (page === "paused") await person.click("Pause")
        studio.takePhoneCall()
        await (page === "hidden" ? studio.lookAway(0.3) : studio.wait(0.3))
        studio.hangUp()
        await studio.getSoundBack()
        const resumed = studio.readTape()
        await studio.wait(0.3)
        person.seeNoGlow()
        const knocked = studio.readTape()
        await person.click("Camel 8, rear slab 3")
        await studio.wait(0.4)
        return { resumed, knocked }
      }

      const tune = "dusk-100-1-0-0-0-0-0-0-0"
      const given = { seconds, page }
      const { both, noted } = await record(chromium, { tune, seconds: 4, given }, perform)
      assertBetween(0, peak(between(both, noted.resumed, noted.knocked)), 1e-6, "The sound after the call")
      assertPitch(both, "G5", noted.knocked + 0.05, noted.knocked + 0.3)
    })
  }
}
