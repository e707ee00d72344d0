// Serves the built site on the loopback address, and drives it in a real Chromium, whose clock
// isn't simulated.
import { spawn } from "node:child_process"
import { once } from "node:events"
import { mkdtempSync, readFile } from "node:fs"
import { rm } from "node:fs/promises"
import { createServer } from "node:http"
import { tmpdir } from "node:os"
import { extname, join } from "node:path"

const types = { ".html": "text/html", ".js": "text/javascript", ".svg": "image/svg+xml" }

export async function start(site) {
  const server = createServer((request, response) => {
    const path = request.url === "/" ? "index.html" : request.url
    readFile(join(site, path), (error, bytes) => {
      response.writeHead(error ? 404 : 200, { "content-type": types[extname(path)] ?? "" })
      response.end(bytes)
    })
  })
  await once(server.listen(0, "127.0.0.1"), "listening")

  const profile = mkdtempSync(join(tmpdir(), "chimes-"))
  const chromium = spawn(
    process.env.CHROME_PATH ?? "chromium",
    ["--headless", "--no-sandbox", "--remote-debugging-pipe", `--user-data-dir=${profile}`],
    { stdio: ["ignore", "ignore", "ignore", "pipe", "pipe"] },
  )

  const listeners = new Map()
  let unread = "", sent = 0
  chromium.stdio[4].setEncoding("utf8").on("data", text => {
    const messages = (unread + text).split("\0")
    unread = messages.pop()
    for (const message of messages.map(it => JSON.parse(it))) {
      listeners.get(message.id ?? message.method)?.(message)
    }
  })

  const next = key => new Promise(resolve => listeners.set(key, resolve))
  async function send(method, params = {}, sessionId) {
    chromium.stdio[3].write(JSON.stringify({ id: ++sent, method, params, sessionId }) + "\0")
    const { result, error } = await next(sent)
    if (error) throw Error(`${method}: ${error.message}`)
    return result
  }

  // Each tab has storage of its own.
  async function openTab() {
    const context = await send("Target.createBrowserContext")
    const target = await send("Target.createTarget", { url: "about:blank", ...context })
    const { sessionId } = await send("Target.attachToTarget", { ...target, flatten: true })
    const command = (method, params) => send(method, params, sessionId)
    await command("Page.enable")
    return {
      slowBy: rate => command("Emulation.setCPUThrottlingRate", { rate }),
      addTouchScreen: () => command("Emulation.setTouchEmulationEnabled", { enabled: true }),
      resize: (width, height, mobile) =>
        command("Emulation.setDeviceMetricsOverride", { width, height, mobile, deviceScaleFactor: 1 }),
      hide: () => send("Target.createTarget", { url: "about:blank", ...context }),
      show: () => send("Target.activateTarget", target),
      close: () => send("Target.disposeBrowserContext", context),
      load: () => Promise.all([
        next("Page.loadEventFired"),
        command("Page.navigate", { url: `http://127.0.0.1:${server.address().port}/` }),
      ]),
      async run(expression) {
        const options = { expression, awaitPromise: true, returnByValue: true }
        const { result, exceptionDetails } = await command("Runtime.evaluate", options)
        if (exceptionDetails) throw Error(result.description)
        return result.value
      },
    }
  }

  async function stop() {
    chromium.kill()
    await once(chromium, "exit")
    server.close()

    // Its other processes may still be writing there.
    await rm(profile, { recursive: true, force: true, maxRetries: 10 })
  }

  return { openTab, stop }
}
