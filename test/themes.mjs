#!/usr/bin/env node
// Looks at the built page while the browser imposes its own colors, which a page test can't ask for.
import assert from "node:assert/strict"
import { after, test } from "node:test"
import { startChromium } from "./support/chromium.mjs"
import { coarseRate } from "./support/recording.mjs"

const chromium = await startChromium(process.env.SITE)
after(() => chromium.stop())

const ordinary = { forced: "none", scheme: "light" }
const themes = {
  "dark high contrast": { forced: "active", scheme: "dark" },
  "light high contrast": { forced: "active", scheme: "light" },
  "automatic dark mode": { forced: "none", scheme: "dark", isAutomatic: true },
}

// The studio draws no more frames once `perform` is done, so this gives a tab whose page is still.
async function stillAfter(perform) {
  const tab = await chromium.openTab({ studio: { rate: coarseRate, seconds: 120 } })
  await tab.run(perform)
  await tab.run(async () => {
    await studio.finishTape()
    document.body.style.display = ""
  })
  return tab
}

function resize(tab, width, height) {
  const metrics = { width, height, deviceScaleFactor: 1, mobile: false }
  return tab.send("Emulation.setDeviceMetricsOverride", metrics)
}

async function setTheme(tab, { forced, scheme, isAutomatic = false }) {
  const features = [{ name: "forced-colors", value: forced }, { name: "prefers-color-scheme", value: scheme }]
  await tab.send("Emulation.setEmulatedMedia", { features })
  await tab.send("Emulation.setAutoDarkModeOverride", { enabled: isAutomatic })
}

async function shoot(tab, clip) {
  return (await tab.send("Page.captureScreenshot", { clip: { ...clip, scale: 1 } })).data
}

async function playAWhile() {
  await person.choose("Key", "cs")
  await person.click("Play")
  await studio.wait(2)
}

// The settings whose chosen word has less room than the browser would give it.
function findCutSettings() {
  return [...document.querySelectorAll("select")].filter(select => {
    const given = select.getBoundingClientRect().width
    select.style.cssText = "width: auto; field-sizing: content"
    const needed = select.getBoundingClientRect().width
    select.style.cssText = ""
    return given < needed
  }).map(select => select.selectedOptions[0].text)
}

for (const [name, theme] of Object.entries(themes)) {
  test(`in ${name}, the photograph is as ever, and Dusk and C♯ can be read`, async () => {
    const tab = await stillAfter(playAWhile)
    const inside = { x: 40, y: 130, width: 1180, height: 490 }
    await resize(tab, 1280, 900)
    const usual = await shoot(tab, inside)
    await setTheme(tab, theme)
    const seen = { isSame: usual === await shoot(tab, inside), cut: await tab.run(findCutSettings) }
    assert.deepEqual(seen, { isSame: true, cut: [] })
  })
}

async function arriveWithAnotherTune() {
  for (const name of ["Camel 1, rear slab 2", "Clear", "Camel 3, front slab 4"]) await person.click(name)
  await person.click("Let the caravan arrive")
  studio.setFrameGaps([0.25])
  await studio.waitUntil(() => person.readCaption().startsWith("Set down"))
  await studio.waitUntil(() => person.countGlows() > 0)
}

async function playWithAnotherTune() {
  for (const name of ["Camel 1, rear slab 2", "New load"]) await person.click(name)
  await studio.wait(0.5)
}

// Every drawing but a button's icon, so one that's added later is looked at too. Each is taken
// without its border and scroll bar, which are the theme's to color.
function findPictures() {
  const drawings = [...document.querySelectorAll("svg:not(button svg)")]
  const shown = drawings.filter(it => it.checkVisibility({ visibilityProperty: true }))
  const pictures = new Set(shown.map(it => it.closest(".frame") ?? it))
  return [...pictures].map(picture => {
    const { x, y } = picture.getBoundingClientRect()
    const { clientWidth: width, clientHeight: height } = picture
    const name = picture.closest("[class]").getAttribute("class")
    return { name, inside: { x: x + 2, y: y + 2, width: width - 4, height: height - 4 } }
  })
}

for (const [perform, onAPhone] of [[playWithAnotherTune, 3], [arriveWithAnotherTune, 2]]) {
  test(`no theme changes any picture, on a laptop or a phone: ${perform.name}`, async () => {
    const tab = await stillAfter(perform)
    const changed = []
    for (const [width, count] of [[1280, onAPhone - 1], [390, onAPhone]]) {
      await resize(tab, width, 1600)
      const usual = []
      for (const [themeName, theme] of Object.entries({ ordinary, ...themes })) {
        await setTheme(tab, theme)
        const pictures = await tab.run(findPictures)
        assert.equal(pictures.length, count)
        for (const [i, { name, inside }] of pictures.entries()) {
          const shot = await shoot(tab, inside)
          if (shot !== (usual[i] ??= shot)) changed.push(`${name}, in ${themeName}, at ${width} px`)
        }
      }
    }

    assert.deepEqual(changed, [])
  })
}

test("every scale and key can be read in full, in any theme, and at any width", async () => {
  const tab = await stillAfter(playAWhile)
  const cut = new Set()
  for (const [themeName, theme] of Object.entries({ ordinary, ...themes })) {
    await setTheme(tab, theme)
    for (const width of [1280, 800, 320]) {
      await resize(tab, width, 900)
      assert(await tab.run(() => document.documentElement.scrollWidth <= innerWidth))
      for (let place = 0; place < 12; place++) {
        await tab.run(place => {
          for (const select of document.querySelectorAll("select")) select.selectedIndex = place % select.length
        }, { given: place })
        for (const word of await tab.run(findCutSettings)) cut.add(`${word}, in ${themeName}`)
      }
    }
  }

  assert.deepEqual([...cut], [])
})

test("in high contrast, the settings don't fade with the rest of the page", async () => {
  const tab = await stillAfter(arriveWithAnotherTune)
  const opacities = []
  for (const theme of [ordinary, themes["dark high contrast"], themes["light high contrast"]]) {
    await setTheme(tab, theme)
    opacities.push(await tab.run(() => getComputedStyle(document.querySelector(".settings")).opacity))
  }

  assert.deepEqual(opacities, ["0.14", "1", "1"])
})
