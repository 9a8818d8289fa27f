#!/usr/bin/env node
// Looks at the built page while the browser imposes its own colors, which a page test can't ask for.
import assert from "node:assert/strict"
import { readFile } from "node:fs/promises"
import { after, test } from "node:test"
import { startChromium } from "./support/chromium.mjs"

const chromium = await startChromium(process.env.SITE)
after(() => chromium.stop())

const person = await readFile(new URL("support/person.js", import.meta.url), "utf8")
const studio = await readFile(new URL("support/studio.js", import.meta.url), "utf8")

const ordinary = { forced: "none", scheme: "light" }
const themes = {
  "dark high contrast": { forced: "active", scheme: "dark" },
  "light high contrast": { forced: "active", scheme: "light" },
  "automatic dark mode": { forced: "none", scheme: "dark", isAutomatic: true },
}

// The studio draws no more frames once `perform` is done, so `look` is given a page that's still.
function lookAfter(perform, look) {
  const call = `record(${perform}).then(() => { document.body.style.display = "" })`
  return chromium.evaluate("/", `${person}\n${studio}\nopenStudio(8000, 120)`, call, (_, inTab) => look({
    resize: (width, height) =>
      inTab("Emulation.setDeviceMetricsOverride", { width, height, deviceScaleFactor: 1, mobile: false }),

    async setTheme({ forced, scheme, isAutomatic = false }) {
      const features = [{ name: "forced-colors", value: forced }, { name: "prefers-color-scheme", value: scheme }]
      await inTab("Emulation.setEmulatedMedia", { features })
      await inTab("Emulation.setAutoDarkModeOverride", { enabled: isAutomatic })
    },

    // `question` is sent to the tab as text.
    async ask(question, given) {
      const expression = `(${question})(${JSON.stringify(given)})`
      const reply = await inTab("Runtime.evaluate", { expression, returnByValue: true })
      if (reply.exceptionDetails) throw new Error(reply.exceptionDetails.exception.description)
      return reply.result.value
    },

    shoot: async clip => (await inTab("Page.captureScreenshot", { clip: { ...clip, scale: 1 } })).data,
  }))
}

async function playAWhile() {
  await person.choose("Key", "cs")
  await person.click("Play")
  await studio.wait(2)
}

// The settings whose chosen word has less room than the browser would give it.
function findCutSettings() {
  return [...document.querySelectorAll("select")].filter(select => {
    const given = select.getBoundingClientRect().width
    select.style.cssText = "width: auto; field-sizing: content"
    const needed = select.getBoundingClientRect().width
    select.style.cssText = ""
    return given < needed
  }).map(select => select.selectedOptions[0].text)
}

for (const [name, theme] of Object.entries(themes)) {
  test(`in ${name}, the photograph is as ever, and Dusk and C♯ can be read`, async () => {
    await lookAfter(playAWhile, async tab => {
      const inside = { x: 40, y: 130, width: 1180, height: 490 }
      await tab.resize(1280, 900)
      const usual = await tab.shoot(inside)
      await tab.setTheme(theme)
      const seen = { isSame: usual === await tab.shoot(inside), cut: await tab.ask(findCutSettings) }
      assert.deepEqual(seen, { isSame: true, cut: [] })
    })
  })
}

async function arriveWithAnotherTune() {
  for (const name of ["Camel 1, rear slab 2", "Clear", "Camel 3, front slab 4"]) await person.click(name)
  await person.click("Let the caravan arrive")
  studio.setFrameGaps([0.25])
  await studio.waitUntil(() => person.readCaption().startsWith("Set down"))
  await studio.waitUntil(() => person.countGlows() > 0)
}

async function playWithAnotherTune() {
  for (const name of ["Camel 1, rear slab 2", "New load"]) await person.click(name)
  await studio.wait(0.5)
}

// Every drawing but a button's icon, so one that's added later is looked at too. Each is taken
// without its border and scroll bar, which are the theme's to color.
function findPictures() {
  const drawings = [...document.querySelectorAll("svg:not(button svg)")]
  const shown = drawings.filter(it => it.checkVisibility({ visibilityProperty: true }))
  const pictures = new Set(shown.map(it => it.closest(".frame") ?? it))
  return [...pictures].map(picture => {
    const { x, y } = picture.getBoundingClientRect()
    const { clientWidth: width, clientHeight: height } = picture
    const name = picture.closest("[class]").getAttribute("class")
    return { name, inside: { x: x + 2, y: y + 2, width: width - 4, height: height - 4 } }
  })
}

for (const [perform, onAPhone] of [[playWithAnotherTune, 3], [arriveWithAnotherTune, 2]]) {
  test(`no theme changes any picture, on a laptop or a phone: ${perform.name}`, async () => {
    await lookAfter(perform, async tab => {
      const changed = []
      for (const [width, count] of [[1280, onAPhone - 1], [390, onAPhone]]) {
        await tab.resize(width, 1600)
        const usual = []
        for (const [themeName, theme] of Object.entries({ ordinary, ...themes })) {
          await tab.setTheme(theme)
          const pictures = await tab.ask(findPictures)
          assert.equal(pictures.length, count)
          for (const [i, { name, inside }] of pictures.entries()) {
            const shot = await tab.shoot(inside)
            if (shot !== (usual[i] ??= shot)) changed.push(`${name}, in ${themeName}, at ${width} px`)
          }
        }
      }

      assert.deepEqual(changed, [])
    })
  })
}

test("every scale and key can be read in full, in any theme, and at any width", async () => {
  await lookAfter(playAWhile, async tab => {
    const cut = new Set()
    for (const [themeName, theme] of Object.entries({ ordinary, ...themes })) {
      await tab.setTheme(theme)
      for (const width of [1280, 800, 320]) {
        await tab.resize(width, 900)
        assert(await tab.ask(() => document.documentElement.scrollWidth <= innerWidth))
        for (let place = 0; place < 12; place++) {
          await tab.ask(place => {
            for (const select of document.querySelectorAll("select")) select.selectedIndex = place % select.length
          }, place)
          for (const word of await tab.ask(findCutSettings)) cut.add(`${word}, in ${themeName}`)
        }
      }
    }

    assert.deepEqual([...cut], [])
  })
})

test("in high contrast, the settings don't fade with the rest of the page", async () => {
  await lookAfter(arriveWithAnotherTune, async tab => {
    const opacities = []
    for (const theme of [ordinary, themes["dark high contrast"], themes["light high contrast"]]) {
      await tab.setTheme(theme)
      opacities.push(await tab.ask(() => getComputedStyle(document.querySelector(".settings")).opacity))
    }

    assert.deepEqual(opacities, ["0.14", "1", "1"])
  })
})
