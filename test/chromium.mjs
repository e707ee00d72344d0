// Serves the built site on the loopback address, and drives it in a real Chromium, whose clock
// isn't simulated. The scripts here and in slow/ share it, and it isn't a script itself.
import { spawn } from "node:child_process"
import { once } from "node:events"
import { mkdtempSync, readFile } from "node:fs"
import { rm } from "node:fs/promises"
import { createServer } from "node:http"
import { tmpdir } from "node:os"
import { extname, join } from "node:path"
import { installHelpers } from "./in_page.mjs"

const types = { ".html": "text/html", ".js": "text/javascript", ".svg": "image/svg+xml" }

// Calls `check` with a function that opens the page in a new tab, and then stops the browser.
export async function withBrowser(check) {
  const { openPage, stop } = await start(process.env.SITE ?? "site/tmp/site")
  try {
    await check(openPage)
  } finally {
    await stop()
  }
}

async function start(site) {
  const server = createServer((request, response) => {
    const path = request.url === "/" ? "index.html" : request.url
    readFile(join(site, path), (error, bytes) => {
      response.writeHead(error ? 404 : 200, { "content-type": types[extname(path)] ?? "" })
      response.end(bytes)
    })
  })
  await once(server.listen(0, "127.0.0.1"), "listening")

  const profile = mkdtempSync(join(tmpdir(), "chimes-"))
  const chromium = spawn(
    process.env.CHROME_PATH ?? "chromium",
    ["--headless", "--no-sandbox", "--remote-debugging-pipe", `--user-data-dir=${profile}`],
    { stdio: ["ignore", "ignore", "ignore", "pipe", "pipe"] },
  )

  const listeners = new Map()
  let unread = "", sent = 0
  chromium.stdio[4].setEncoding("utf8").on("data", text => {
    const messages = (unread + text).split("\0")
    unread = messages.pop()
    for (const message of messages.map(it => JSON.parse(it))) {
      listeners.get(message.id ?? message.method)?.(message)
    }
  })

  const next = key => new Promise(resolve => listeners.set(key, resolve))
  async function send(method, params = {}, sessionId) {
    chromium.stdio[3].write(JSON.stringify({ id: ++sent, method, params, sessionId }) + "\0")
    const { result, error } = await next(sent)
    if (error) throw Error(`${method}: ${error.message}`)
    return result
  }

  // Each tab has storage of its own. `install` runs in the page after each load, and may use the
  // helpers in in_page.mjs.
  async function openPage({ hasTouch = false, install = () => {} } = {}) {
    const context = await send("Target.createBrowserContext")
    const target = await send("Target.createTarget", { url: "about:blank", ...context })
    const { sessionId } = await send("Target.attachToTarget", { ...target, flatten: true })
    const command = (method, params) => send(method, params, sessionId)

    async function run(expression) {
      const options = { expression, awaitPromise: true, returnByValue: true }
      const { result, exceptionDetails } = await command("Runtime.evaluate", options)
      if (exceptionDetails) throw Error(result.description)
      return result.value
    }

    async function load() {
      await Promise.all([
        next("Page.loadEventFired"),
        command("Page.navigate", { url: `http://127.0.0.1:${server.address().port}/` }),
      ])
      await run(`(${installHelpers})(); (${install})()`)
      await run(`see(".verdict").then(frame)`)
    }

    await command("Page.enable")
    if (hasTouch) await command("Emulation.setTouchEmulationEnabled", { enabled: true })
    await load()
    return {
      run,
      reload: load,
      slowBy: rate => command("Emulation.setCPUThrottlingRate", { rate }),
      resize: (width, height) => command(
        "Emulation.setDeviceMetricsOverride",
        { width, height, mobile: hasTouch, deviceScaleFactor: 1 },
      ),
      hide: () => send("Target.createTarget", { url: "about:blank", ...context }),
      show: () => send("Target.activateTarget", target),
      close: () => send("Target.disposeBrowserContext", context),
    }
  }

  async function stop() {
    chromium.kill()
    await once(chromium, "exit")
    server.close()

    // Its other processes may still be writing there.
    await rm(profile, { recursive: true, force: true, maxRetries: 10 })
  }

  return { openPage, stop }
}
