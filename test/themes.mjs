#!/usr/bin/env node
// Looks at the built page while the browser imposes its own colors, which a page test can't ask for.
import assert from "node:assert/strict"
import { readFile } from "node:fs/promises"
import { after, test } from "node:test"
import { startChromium } from "./support/chromium.mjs"

const chromium = await startChromium(process.env.SITE)
after(() => chromium.stop())

const studio = await readFile(new URL("support/studio.js", import.meta.url), "utf8")

const themes = {
  "dark high contrast": { forced: "active", scheme: "dark" },
  "light high contrast": { forced: "active", scheme: "light" },
  "automatic dark mode": { forced: "none", scheme: "dark", isAutomatic: true },
}

// The studio draws no more frames once `perform` is done, so `look` is given a page that's still.
function lookAfter(perform, look) {
  const call = `record(${perform}).then(() => { document.body.style.display = "" })`
  return chromium.evaluate("/", `${studio}\nopenStudio(8000, 70)`, call, (_, inTab) => look({
    resize: (width, height) =>
      inTab("Emulation.setDeviceMetricsOverride", { width, height, deviceScaleFactor: 1, mobile: false }),

    async setTheme({ forced, scheme, isAutomatic = false }) {
      const features = [{ name: "forced-colors", value: forced }, { name: "prefers-color-scheme", value: scheme }]
      await inTab("Emulation.setEmulatedMedia", { features })
      await inTab("Emulation.setAutoDarkModeOverride", { enabled: isAutomatic })
    },

    // `question` is sent to the tab as text.
    async ask(question, given) {
      const expression = `(${question})(${JSON.stringify(given)})`
      const reply = await inTab("Runtime.evaluate", { expression, returnByValue: true })
      if (reply.exceptionDetails) throw new Error(reply.exceptionDetails.exception.description)
      return reply.result.value
    },

    shoot: async clip => (await inTab("Page.captureScreenshot", { clip: { ...clip, scale: 1 } })).data,
  }))
}

async function playAWhile(person) {
  await person.chooseKey("cs")
  await person.click("Play")
  await person.wait(2)
}

// The settings whose chosen word has less room than the browser would give it.
function findCutSettings() {
  return [...document.querySelectorAll("select")].filter(select => {
    const given = select.getBoundingClientRect().width
    select.style.cssText = "width: auto; field-sizing: content"
    const needed = select.getBoundingClientRect().width
    select.style.cssText = ""
    return given < needed
  }).map(select => select.selectedOptions[0].text)
}

for (const [name, theme] of Object.entries(themes)) {
  test(`in ${name}, the photograph is as ever, and Dusk and C♯ can be read`, async () => {
    await lookAfter(playAWhile, async tab => {
      const inside = { x: 40, y: 130, width: 1180, height: 490 }
      await tab.resize(1280, 900)
      const usual = await tab.shoot(inside)
      await tab.setTheme(theme)
      const seen = { isSame: usual === await tab.shoot(inside), cut: await tab.ask(findCutSettings) }
      assert.deepEqual(seen, { isSame: true, cut: [] })
    })
  })
}
