// Serves the built site, and opens it in a headless Chromium that's driven through a pipe.
import { spawn, spawnSync } from "node:child_process"
import { once } from "node:events"
import { mkdtemp, readFile, rm } from "node:fs/promises"
import { createServer } from "node:http"
import { tmpdir } from "node:os"
import { extname, join } from "node:path"
import { setTimeout as sleep } from "node:timers/promises"

const personScript = await readFile(new URL("person.js", import.meta.url), "utf8")
const studioScript = await readFile(new URL("studio.js", import.meta.url), "utf8")

const contentTypes = { ".html": "text/html", ".css": "text/css", ".js": "text/javascript" }

async function serve(folder) {
  const server = createServer(async (request, response) => {
    const { pathname } = new URL(request.url, "http://127.0.0.1")
    const file = join(folder, pathname === "/" ? "index.html" : pathname)
    const body = await readFile(file).catch(() => null)
    const type = contentTypes[extname(file)] ?? "application/octet-stream"
    response.writeHead(body ? 200 : 404, { "content-type": type }).end(body)
  })
  await once(server.listen(0, "127.0.0.1"), "listening")
  return server
}

function findChromium() {
  const names = [process.env.CHROME, process.env.CHROME_PATH, "chromium", "google-chrome"]
  const found = names.find(name => name && spawnSync(name, ["--version"]).status === 0)
  if (!found) throw new Error("There's no Chromium on the PATH, or at CHROME_PATH.")
  return found
}

// Returns a function that sends one DevTools command, and gives its result. `hear` gets the events.
function connect(browser, hear) {
  const waiting = new Map()
  let sent = 0, unread = ""
  browser.stdio[4].setEncoding("utf8").on("data", text => {
    const messages = text.split("\0")
    messages[0] = unread + messages[0]
    unread = messages.pop()
    for (const reply of messages.map(it => JSON.parse(it))) (waiting.get(reply.id) ?? hear)(reply)
  })
  browser.on("exit", () => waiting.forEach(answer => answer({ error: { message: "it quit" } })))

  return async (method, params, sessionId) => {
    const id = ++sent
    browser.stdio[3].write(JSON.stringify({ id, method, params, sessionId }) + "\0")
    const { result, error } = await new Promise(answer => waiting.set(id, answer))
    if (error) throw new Error(`Chromium couldn't do ${method}: ${error.message}`)
    return result
  }
}

export async function startChromium(folder) {
  const program = findChromium()
  const server = await serve(folder)
  const profile = await mkdtemp(join(tmpdir(), "salt-"))
  const flags = ["--headless", "--remote-debugging-pipe", "--disable-background-networking"]

  // Repainting only part of a tile smooths its edges a little differently from one shot to the next.
  flags.push("--disable-partial-raster")

  // This lets a page see how long its audio has run dry.
  flags.push("--enable-blink-features=AudioContextPlayoutStats,AudioContextPlaybackStats")

  // Chromium has no sandbox for root. It only ever opens this project's own page.
  if (process.getuid?.() === 0) flags.push("--no-sandbox")
  const browser = spawn(program, [...flags, `--user-data-dir=${profile}`], {
    stdio: ["ignore", "ignore", "ignore", "pipe", "pipe"],
    timeout: 500_000,
  })
  const exited = once(browser, "exit")
  const begun = [], finished = new Set()
  let latestAudio
  const send = connect(browser, ({ method, params }) => {
    if (method === "WebAudio.contextCreated") latestAudio = params.context.contextId
    if (method === "Browser.downloadWillBegin") begun.push(params)
    if (method === "Browser.downloadProgress" && params.state !== "inProgress") finished.add(params.guid)
  })
  const downloads = { behavior: "allowAndName", downloadPath: profile, eventsEnabled: true }
  await send("Browser.setDownloadBehavior", downloads)

  async function takeDownload() {
    for (let tries = 0; !finished.has(begun[0]?.guid); tries++) {
      if (tries === 1200) throw new Error("Nothing was downloaded.")
      await sleep(50)
    }
    const { guid, suggestedFilename } = begun.shift()
    return { name: suggestedFilename, bytes: await readFile(join(profile, guid)) }
  }

  function controlTab(sessionId) {
    const tab = {
      // Sends the tab a DevTools command.
      send: (method, params) => send(method, params, sessionId),

      // Calls `perform` in the tab, and gives its result. It's sent as text, so it can only use
      // `given`, and what person.js and studio.js define. Real audio only starts after a gesture.
      async run(perform, { given, userGesture = false } = {}) {
        const expression = `(${perform})(${JSON.stringify(given)})`
        const how = { expression, userGesture, awaitPromise: true, returnByValue: true }
        const reply = await tab.send("Runtime.evaluate", how)
        if (reply.exceptionDetails) throw new Error(reply.exceptionDetails.exception.description)
        return reply.result.value
      },

      // Waits for the files that the page has asked to save, and gives their names and bytes.
      async takeDownloads() {
        const count = await tab.run(() => person.downloads), files = []
        while (files.length < count) files.push(await takeDownload())
        return files
      },

      // The share of its time that the latest AudioContext needs. WebAudio has to be enabled.
      async readAudioLoad() {
        const reply = await tab.send("WebAudio.getRealtimeData", { contextId: latestAudio })
        return reply.realtimeData.renderCapacity
      },
    }
    return tab
  }

  let targetId
  return {
    // Closes the last tab, and opens the page in a new one, at a link to `tune` if there is one.
    // `studio` is the `rate` and `seconds` of a tape, if the page isn't to play in real time.
    async openTab({ tune, studio } = {}) {
      if (targetId) await send("Target.closeTarget", { targetId })
      targetId = (await send("Target.createTarget", { url: "about:blank" })).targetId
      const { sessionId } = await send("Target.attachToTarget", { targetId, flatten: true })
      const tab = controlTab(sessionId)

      const opening = studio ? `${studioScript}\nopenStudio(${JSON.stringify(studio)})` : ""
      await tab.send("Page.enable")
      await tab.send("Page.addScriptToEvaluateOnNewDocument", { source: personScript + opening })
      const fragment = tune ? `#${tune}` : ""
      await tab.send("Page.navigate", { url: `http://127.0.0.1:${server.address().port}/${fragment}` })
      await tab.run(async () => {
        await wallClock.waitUntil(() => person.findButton("Play"))
        await window.studio?.warmUp()
      })
      return tab
    },

    async stop() {
      server.close()
      browser.kill()
      await exited
      await rm(profile, { recursive: true, force: true, maxRetries: 10 })
    },
  }
}
