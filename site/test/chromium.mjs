// Serves the built site, and drives one Chromium by its DevTools protocol.
import { spawn } from "node:child_process"
import { once } from "node:events"
import { mkdtemp, readFile, rm } from "node:fs/promises"
import { createServer } from "node:http"
import { tmpdir } from "node:os"
import { extname, join } from "node:path"
import { installTools, storeSaved } from "./page_tools.mjs"

const types = { ".html": "text/html", ".js": "text/javascript", ".css": "text/css" }

async function serve(folder) {
  const server = createServer(async (request, response) => {
    const { pathname } = new URL(request.url, "http://127.0.0.1")
    const file = join(folder, pathname === "/" ? "index.html" : pathname)
    const body = await readFile(file).catch(() => null)
    response.writeHead(body ? 200 : 404, { "content-type": types[extname(file)] ?? "text/plain" })
    response.end(body)
  })

  await once(server.listen(0, "127.0.0.1"), "listening")
  return server.unref()
}

// Returns a function that sends one command, and waits for its result.
function connect(chromium) {
  const waiting = new Map()
  let lastId = 0
  let unread = ""
  chromium.stdio[4].setEncoding("utf8").on("data", text => {
    const messages = (unread + text).split("\0")
    unread = messages.pop()
    for (const message of messages.map(JSON.parse)) waiting.get(message.id)?.(message)
  })

  chromium.on("exit", () => {
    for (const answer of waiting.values()) answer({ error: { message: "Chromium has gone" } })
  })

  return async (method, params, sessionId) => {
    const id = ++lastId
    chromium.stdio[3].write(JSON.stringify({ id, method, params, sessionId }) + "\0")
    const { result, error } = await new Promise(resolve => waiting.set(id, resolve))
    if (error) throw new Error(`${method}: ${error.message}`)
    return result
  }
}

const callTo = (code, ...args) => `(${code})(...${JSON.stringify(args)})`

// Opens a tab in a browser of its own, which starts with the values in `saved`. The function
// `prepare` runs in each page before its own scripts do, and can't use a variable from outside it.
async function openTab(send, site, { query = "", saved = {}, prepare = () => {} } = {}) {
  const { browserContextId } = await send("Target.createBrowserContext")
  const { targetId } = await send("Target.createTarget", { url: "about:blank", browserContextId })
  const { sessionId } = await send("Target.attachToTarget", { targetId, flatten: true })
  await send("Page.enable", {}, sessionId)
  for (const source of [callTo(installTools), callTo(storeSaved, saved), callTo(prepare)]) {
    await send("Page.addScriptToEvaluateOnNewDocument", { source }, sessionId)
  }

  // Calls a function in the page, as though the person had just clicked.
  async function run(code, ...args) {
    const expression = callTo(code, ...args)
    const options = { expression, awaitPromise: true, returnByValue: true, userGesture: true }
    const { result, exceptionDetails } = await send("Runtime.evaluate", options, sessionId)
    if (exceptionDetails) throw new Error(exceptionDetails.exception.description)
    return result.value
  }

  const click = label => run(name => tools.button(name).click(), label)
  const clickFragment = (ring, number) => run((...args) => tools.clickFragment(...args), ring, number)

  async function resize(width, height, isPhone = false) {
    const screen = { width, height, deviceScaleFactor: 1, mobile: isPhone }
    await send("Emulation.setTouchEmulationEnabled", { enabled: isPhone }, sessionId)
    await send("Emulation.setDeviceMetricsOverride", screen, sessionId)
  }

  async function press(key) {
    for (const type of ["keyDown", "keyUp"]) {
      await send("Input.dispatchKeyEvent", { type, key }, sessionId)
    }
  }

  // Sends a command that leaves the page, and waits until the next has been drawn.
  async function leave(method, params) {
    await run(() => {
      window.isLeaving = true
      for (const name of ["pageshow", "popstate"]) {
        addEventListener(name, () => { window.isLeaving = false })
      }
    })

    await send(method, params, sessionId)
    const deadline = Date.now() + 60_000
    const hasArrived = () => !window.isLeaving && document.querySelector("main") !== null

    // A call fails if the page goes while it's being made.
    while (!await run(hasArrived).catch(() => false)) {
      if (Date.now() > deadline) throw new Error("the page was never drawn")
      await new Promise(resolve => setTimeout(resolve, 50))
    }
  }

  const visit = address => leave("Page.navigate", { url: new URL(address, site).href })
  const reload = () => leave("Page.reload", {})

  // Back is -1, and Forward is 1.
  async function go(steps) {
    const { entries, currentIndex } = await send("Page.getNavigationHistory", {}, sessionId)
    await leave("Page.navigateToHistoryEntry", { entryId: entries[currentIndex + steps].id })
    await run(() => tools.nextFrame())
  }

  await visit(query)
  const close = () => send("Target.closeTarget", { targetId })
  return { run, click, clickFragment, press, resize, visit, reload, go, close }
}

export async function launch() {
  const server = await serve(process.env.SITE)
  const profile = await mkdtemp(join(tmpdir(), "third-melody-"))
  const flags = ["--headless", "--remote-debugging-pipe", `--user-data-dir=${profile}`]
  if (process.env.STET_NO_BROWSER_SANDBOX === "1") flags.push("--no-sandbox")
  const chromium = spawn(process.env.CHROME_PATH ?? process.env.CHROME ?? "chromium", flags, {
    stdio: ["ignore", "ignore", "ignore", "pipe", "pipe"],
  })

  const send = connect(chromium)
  return {
    open: options => openTab(send, `http://127.0.0.1:${server.address().port}/`, options),
    async close() {
      if (chromium.kill()) await once(chromium, "exit")
      await rm(profile, { recursive: true, force: true, maxRetries: 10 })
    },
  }
}
