// Serves the built site, and drives one tab of Chromium for a script.
import assert from "node:assert/strict"
import { spawn } from "node:child_process"
import { once } from "node:events"
import { mkdtemp, readFile, rm } from "node:fs/promises"
import { createServer } from "node:http"
import { tmpdir } from "node:os"
import { extname, join } from "node:path"
import { setTimeout as sleep } from "node:timers/promises"

const types = { ".html": "text/html", ".js": "text/javascript", ".css": "text/css" }
const server = createServer(async (request, response) => {
  const path = new URL(request.url, "http://site").pathname.replace(/\/$/, "/index.html")
  const body = await readFile(join(process.env.SITE, path)).catch(() => null)
  response.writeHead(body ? 200 : 404, { "content-type": types[extname(path)] ?? "" }).end(body)
}).listen(0, "127.0.0.1")

// Chromium's own sandbox can't start as root.
const profile = await mkdtemp(join(tmpdir(), "dark-asteroid-"))
const flags = ["--headless", "--mute-audio", "--remote-debugging-pipe", `--user-data-dir=${profile}`]
if (process.getuid() === 0) flags.push("--no-sandbox")
const chromium = spawn(process.env.CHROME_PATH ?? "chromium", flags, {
  stdio: ["ignore", "ignore", "ignore", "pipe", "pipe"],
  timeout: 300_000,
})

const exited = once(chromium, "exit")
const waiting = []
let unread = ""
chromium.stdio[4].on("data", data => {
  const messages = (unread + data).split("\0")
  unread = messages.pop()
  for (const message of messages.map(text => JSON.parse(text))) waiting[message.id]?.(message)
})

export async function send(method, params, sessionId) {
  const reply = new Promise(done => waiting.push(done))
  chromium.stdio[3].write(JSON.stringify({ id: waiting.length - 1, method, params, sessionId }) + "\0")
  const { result, error } = await Promise.race([reply, exited.then(() => ({ error: "it exited" }))])
  assert.equal(error ?? result.exceptionDetails, undefined)
  return result
}

const { targetId } = await send("Target.createTarget", { url: "about:blank" })
const { sessionId } = await send("Target.attachToTarget", { targetId, flatten: true })

export const sendToTab = (method, params) => send(method, params, sessionId)

export async function inPage(expression) {
  const options = { expression, awaitPromise: true, returnByValue: true, userGesture: true }
  return (await sendToTab("Runtime.evaluate", options)).result.value
}

export async function until(condition) {
  const deadline = Date.now() + 90_000
  while (!await inPage(`Boolean(${condition})`)) {
    assert(Date.now() < deadline, `this never came true: ${condition}`)
    await sleep(50)
  }
}

// `source` runs in the page before the page's own script.
export async function openSite(source) {
  await sendToTab("Page.enable", {})
  await sendToTab("Page.addScriptToEvaluateOnNewDocument", { source })
  await sendToTab("Page.navigate", { url: `http://127.0.0.1:${server.address().port}/` })
}

export async function close() {
  chromium.kill()
  server.close()
  await exited
  await rm(profile, { recursive: true, force: true, maxRetries: 10 })
}
