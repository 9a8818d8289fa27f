// This runs in the tab before the page does. `person` works the page's controls and reads it.

// Saving goes by this clock even in the studio, where the light and the sound have their own.
const wallClock = {
  wait: seconds => scheduler.postTask(() => {}, { delay: 1000 * seconds }),

  async waitUntil(isDone) {
    while (!isDone()) await wallClock.wait(0.005)
  },
}

const nextTask = () => wallClock.wait(0)

const person = {
  findButton(name) {
    const buttons = [...document.querySelectorAll("button")]
    return buttons.find(it => (it.ariaLabel ?? it.textContent) === name)
  },

  async click(name) {
    const button = person.findButton(name)
    if (!button || button.disabled) throw new Error(`${name} is missing or disabled.`)
    button.click()
    await nextTask()
  },

  // `word` is the choice as a waybill spells it.
  async choose(setting, word) {
    const labels = [...document.querySelectorAll("label")]
    const select = labels.find(it => it.textContent.startsWith(setting)).control
    select.value = word
    select.dispatchEvent(new Event("change", { bubbles: true }))
    await nextTask()
  },

  async startSaving(what) {
    await person.click("Save music")
    await wallClock.waitUntil(() => person.findButton(`Save ${what}`))
    await person.click(`Save ${what}`)
  },

  finishSaving: () => wallClock.waitUntil(() => person.readProgress() === ""),

  async save(what) {
    await person.startSaving(what)
    await person.finishSaving()
  },

  readAll: selector => [...document.querySelectorAll(selector)].map(it => it.textContent),
  readProgress: () => document.querySelector(".progress").textContent,
  readCaption: () => document.querySelector(".caption").textContent,
  countGlows: () => document.querySelectorAll(".glow").length,

  seeNoGlow() {
    if (person.countGlows() > 0) throw new Error("A slab is glowing.")
  },

  // How many files the page has asked the browser to save.
  downloads: 0,
}

const clickLink = HTMLAnchorElement.prototype.click
HTMLAnchorElement.prototype.click = function () {
  if (this.download) person.downloads++
  clickLink.call(this)
}
