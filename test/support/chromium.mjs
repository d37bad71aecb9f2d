// Serves a built site on the loopback address, and opens it in a headless Chromium.
import assert from "node:assert/strict"
import { spawn } from "node:child_process"
import { once } from "node:events"
import { mkdtemp, readFile, rm } from "node:fs/promises"
import { createServer } from "node:http"
import { tmpdir } from "node:os"
import { join } from "node:path"
import { setTimeout as sleep } from "node:timers/promises"

async function serve(site, connection) {
  const server = createServer(async (request, response) => {
    const { isDown, delay } = connection
    await sleep(delay)
    if (isDown) return request.socket.destroy()
    const path = request.url.split("?")[0]
    const body = await readFile(join(site, path === "/" ? "index.html" : path)).catch(() => null)
    const type = /\.m?js$/.test(path) ? "text/javascript" : "text/html"
    response.writeHead(body ? 200 : 404, { "content-type": type }).end(body)
  })

  await once(server.listen(0, "127.0.0.1"), "listening")
  return server
}

// Returns a function that sends a DevTools command and waits for its answer.
function connect(browser) {
  const waiting = new Map()
  let unread = ""
  browser.stdio[4].on("data", chunk => {
    const messages = (unread + chunk).split("\0")
    unread = messages.pop()
    for (const message of messages.map(text => JSON.parse(text))) waiting.get(message.id)?.(message)
  })

  return (method, params, sessionId) => new Promise((resolve, reject) => {
    const id = waiting.size + 1
    waiting.set(id, ({ result, error }) => error ? reject(new Error(error.message)) : resolve(result))
    browser.stdio[3].write(JSON.stringify({ id, method, params, sessionId }) + "\0")
  })
}

async function evaluate(send, expression) {
  const options = { awaitPromise: true, returnByValue: true, userGesture: true }
  const { result, exceptionDetails } = await send("Runtime.evaluate", { expression, ...options })
  assert(!exceptionDetails, result.description)
  return result.value
}

// Gives `steps` the site's address, and functions that send a blank tab commands or run code in it.
// They can also change `connection`, since Chromium's offline mode leaves out the audio thread.
export async function withTab(site, steps) {
  const connection = { isDown: false, delay: 0 }
  const server = await serve(site, connection)
  const profile = await mkdtemp(join(tmpdir(), "band-"))
  const flags = ["--headless", "--remote-debugging-pipe", `--user-data-dir=${profile}`]

  // Chromium has no sandbox for root. It only ever loads this project's own page.
  if (process.getuid?.() === 0) flags.push("--no-sandbox")
  const browser = spawn(process.env.CHROME_PATH || "chromium", flags, {
    stdio: ["ignore", "ignore", "ignore", "pipe", "pipe"],
    timeout: 120_000,
  })

  const exited = once(browser, "exit")
  const send = connect(browser)
  server.unref()
  try {
    const { targetId } = await send("Target.createTarget", { url: "about:blank" })
    const { sessionId } = await send("Target.attachToTarget", { targetId, flatten: true })
    const address = `http://127.0.0.1:${server.address().port}`
    const sendToTab = (method, params = {}) => send(method, params, sessionId)
    await steps({ send: sendToTab, run: expression => evaluate(sendToTab, expression), address, connection })
  } finally {
    send("Browser.close")
    await exited
    server.close()
    await rm(profile, { recursive: true, force: true, maxRetries: 10 })
  }
}
