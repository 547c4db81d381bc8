// Drives Chromium over its debugging pipe. A page test can't print to a PDF, or look at one.
import { spawn } from "node:child_process"
import { mkdtempSync, readFileSync, rmSync } from "node:fs"
import { createServer } from "node:http"
import { tmpdir } from "node:os"
import { extname, join } from "node:path"
import { setTimeout as sleep } from "node:timers/promises"

const patience = 120_000

const types = {
  ".css": "text/css",
  ".html": "text/html",
  ".js": "text/javascript",
  ".pdf": "application/pdf",
  ".svg": "image/svg+xml",
  ".wasm": "application/wasm",
}

// Serves the folder on the loopback address, and also whatever is put in `files`.
export async function serve(folder) {
  const files = new Map()
  const server = createServer((request, response) => {
    const path = new URL(request.url, "http://site").pathname.replace(/\/$/, "/index.html")
    try {
      const body = files.get(path) ?? readFileSync(join(folder, path))
      response.writeHead(200, { "content-type": types[extname(path)] ?? "text/plain" }).end(body)
    } catch {
      response.writeHead(404).end()
    }
  })

  await new Promise(resolve => server.listen(0, "127.0.0.1", resolve).unref())
  return { url: `http://127.0.0.1:${server.address().port}`, files }
}

// Asks until the answer is truthy, and returns it.
export async function until(what, ask) {
  for (const end = Date.now() + patience; Date.now() < end; await sleep(100)) {
    const answer = await ask()
    if (answer) return answer
  }

  throw new Error(`gave up waiting for ${what}`)
}

export function launch() {
  const profile = mkdtempSync(join(tmpdir(), "chromium-"))

  // Root can't have Chromium's sandbox.
  const forRoot = process.getuid?.() === 0 ? ["--no-sandbox"] : []
  const child = spawn(
    process.env.CHROME_PATH ?? process.env.CHROME ?? "chromium",
    ["--headless", ...forRoot, "--disable-dev-shm-usage", "--disable-background-networking",
      "--remote-debugging-pipe", `--user-data-dir=${profile}`],
    { stdio: ["ignore", "ignore", "ignore", "pipe", "pipe"] },
  )

  const exited = new Promise(resolve => child.on("exit", resolve))
  const waiting = new Map()
  let lastId = 0, unread = ""
  child.stdio[4].setEncoding("utf8").on("data", chunk => {
    const messages = chunk.split("\0")
    messages[0] = unread + messages[0]
    unread = messages.pop()
    for (const message of messages.map(text => JSON.parse(text))) {
      waiting.get(message.id ?? `${message.method} ${message.sessionId}`)?.(message)
    }
  })

  // Waits for the reply to a command, or for a tab's event.
  function heard(key) {
    const late = sleep(patience, { error: { message: "no answer" } }, { ref: false })
    return Promise.race([new Promise(resolve => waiting.set(key, resolve)), late])
      .finally(() => waiting.delete(key))
  }

  async function send(method, params = {}, sessionId = undefined) {
    const id = ++lastId
    child.stdio[3].write(JSON.stringify({ id, method, params, sessionId }) + "\0")
    const reply = await heard(id)
    if (reply.error) throw new Error(`${method}: ${reply.error.message}`)
    return reply.result
  }

  async function open(url, width, height) {
    const { targetId } = await send("Target.createTarget", { url: "about:blank", newWindow: true })
    const { sessionId } = await send("Target.attachToTarget", { targetId, flatten: true })
    const tab = {
      send: (method, params) => send(method, params, sessionId),
      close: () => send("Target.closeTarget", { targetId }),

      // Runs the function in the page.
      async run(work, ...values) {
        const expression = `(${work})(...${JSON.stringify(values)})`
        const reply =
          await tab.send("Runtime.evaluate", { expression, awaitPromise: true, returnByValue: true })
        if (reply.exceptionDetails) throw new Error(reply.exceptionDetails.exception.description)
        return reply.result.value
      },
    }

    const screen = { width, height, deviceScaleFactor: 1, mobile: false }
    await tab.send("Emulation.setDeviceMetricsOverride", screen)
    await tab.send("Page.enable")
    await Promise.all([heard(`Page.loadEventFired ${sessionId}`), tab.send("Page.navigate", { url })])
    return tab
  }

  async function close() {
    await send("Browser.close")
    await exited
    rmSync(profile, { recursive: true, force: true, maxRetries: 5 })
  }

  return { open, close }
}
