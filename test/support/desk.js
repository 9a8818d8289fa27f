// This runs in the tab before the page does, and gives a test what it needs to save music.
const desk = {
  // How many files the page has asked the browser to save.
  downloads: 0,

  sleep: delay => scheduler.postTask(() => {}, { delay }),

  async until(isDone) {
    while (!isDone()) await desk.sleep(5)
  },

  button(name) {
    const buttons = [...document.querySelectorAll("button")]
    return buttons.find(it => (it.ariaLabel ?? it.textContent) === name)
  },

  async click(name) {
    await desk.until(() => desk.button(name))
    if (desk.button(name).disabled) throw new Error(`${name} is disabled.`)
    desk.button(name).click()
    await desk.sleep(0)
  },

  async choose(what) {
    await desk.click("Save music")
    await desk.click(`Save ${what}`)
  },

  ready: () => desk.until(() => desk.button("Play")),
  readProgress: () => document.querySelector(".progress").textContent,
  finish: () => desk.until(() => desk.readProgress() === ""),

  async save(what) {
    await desk.choose(what)
    await desk.finish()
  },
}

const clickLink = HTMLAnchorElement.prototype.click
HTMLAnchorElement.prototype.click = function () {
  if (this.download) desk.downloads++
  clickLink.call(this)
}
