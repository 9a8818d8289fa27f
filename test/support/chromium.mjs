// Serves the built site, and opens it in a headless Chromium that's driven through a pipe.
import { spawn, spawnSync } from "node:child_process"
import { once } from "node:events"
import { mkdtemp, readFile, rm } from "node:fs/promises"
import { createServer } from "node:http"
import { tmpdir } from "node:os"
import { extname, join } from "node:path"
import { setTimeout as sleep } from "node:timers/promises"

const contentTypes = { ".html": "text/html", ".css": "text/css", ".js": "text/javascript" }

async function serve(folder) {
  const server = createServer(async (request, response) => {
    const { pathname } = new URL(request.url, "http://127.0.0.1")
    const file = join(folder, pathname === "/" ? "index.html" : pathname)
    const body = await readFile(file).catch(() => null)
    const type = contentTypes[extname(file)] ?? "application/octet-stream"
    response.writeHead(body ? 200 : 404, { "content-type": type }).end(body)
  })
  await once(server.listen(0, "127.0.0.1"), "listening")
  return server
}

function findChromium() {
  const names = [process.env.CHROME, process.env.CHROME_PATH, "chromium", "google-chrome"]
  const found = names.find(name => name && spawnSync(name, ["--version"]).status === 0)
  if (!found) throw new Error("There's no Chromium on the PATH, or at CHROME_PATH.")
  return found
}

// Returns a function that sends one DevTools command, and gives its result. `hear` gets the events.
function connect(browser, hear) {
  const waiting = new Map()
  let sent = 0, unread = ""
  browser.stdio[4].setEncoding("utf8").on("data", text => {
    const messages = text.split("\0")
    messages[0] = unread + messages[0]
    unread = messages.pop()
    for (const reply of messages.map(it => JSON.parse(it))) (waiting.get(reply.id) ?? hear)(reply)
  })
  browser.on("exit", () => waiting.forEach(answer => answer({ error: { message: "it quit" } })))

  return async (method, params, sessionId) => {
    const id = ++sent
    browser.stdio[3].write(JSON.stringify({ id, method, params, sessionId }) + "\0")
    const { result, error } = await new Promise(answer => waiting.set(id, answer))
    if (error) throw new Error(`Chromium couldn't do ${method}: ${error.message}`)
    return result
  }
}

export async function startChromium(folder) {
  const program = findChromium()
  const server = await serve(folder)
  const profile = await mkdtemp(join(tmpdir(), "salt-"))
  const flags = ["--headless", "--remote-debugging-pipe", "--disable-background-networking"]

  // Repainting only part of a tile smooths its edges a little differently from one shot to the next.
  flags.push("--disable-partial-raster")

  // This lets a page see how long its audio has run dry.
  flags.push("--enable-blink-features=AudioContextPlayoutStats,AudioContextPlaybackStats")

  // Chromium has no sandbox for root. It only ever opens this project's own page.
  if (process.getuid?.() === 0) flags.push("--no-sandbox")
  const browser = spawn(program, [...flags, `--user-data-dir=${profile}`], {
    stdio: ["ignore", "ignore", "ignore", "pipe", "pipe"],
    timeout: 500_000,
  })
  const exited = once(browser, "exit")
  const begun = [], finished = new Set()
  let latestAudio
  const send = connect(browser, ({ method, params }) => {
    if (method === "WebAudio.contextCreated") latestAudio = params.context.contextId
    if (method === "Browser.downloadWillBegin") begun.push(params)
    if (method === "Browser.downloadProgress" && params.state !== "inProgress") finished.add(params.guid)
  })
  const downloads = { behavior: "allowAndName", downloadPath: profile, eventsEnabled: true }
  await send("Browser.setDownloadBehavior", downloads)

  return {
    // Opens `address` in a new tab, with `script` run first, and gives the value of `expression`.
    // The tab stays open until `finish` is done with that value. It's also given a function that
    // sends the tab a DevTools command.
    async evaluate(address, script, expression, finish = value => value) {
      const { targetId } = await send("Target.createTarget", { url: "about:blank" })
      const { sessionId } = await send("Target.attachToTarget", { targetId, flatten: true })
      const inTab = (method, params) => send(method, params, sessionId)
      await inTab("Page.enable")
      await inTab("Page.addScriptToEvaluateOnNewDocument", { source: script })
      await inTab("Page.navigate", { url: `http://127.0.0.1:${server.address().port}${address}` })
      const reply = await inTab("Runtime.evaluate", {
        expression,
        awaitPromise: true,
        returnByValue: true,
      })
      try {
        if (reply.exceptionDetails) throw new Error(reply.exceptionDetails.exception.description)
        return await finish(reply.result.value, inTab)
      } finally {
        await send("Target.closeTarget", { targetId })
      }
    },

    // The share of its time that the latest AudioContext needs. The tab has to have WebAudio enabled.
    async readAudioLoad(inTab) {
      const { realtimeData } = await inTab("WebAudio.getRealtimeData", { contextId: latestAudio })
      return realtimeData.renderCapacity
    },

    // Waits for the next file that the browser saves, and gives its name and its bytes.
    async takeDownload() {
      for (let tries = 0; !finished.has(begun[0]?.guid); tries++) {
        if (tries === 1200) throw new Error("Nothing was downloaded.")
        await sleep(50)
      }
      const { guid, suggestedFilename } = begun.shift()
      return { name: suggestedFilename, bytes: await readFile(join(profile, guid)) }
    },

    async stop() {
      server.close()
      browser.kill()
      await exited
      await rm(profile, { recursive: true, force: true, maxRetries: 10 })
    },
  }
}
