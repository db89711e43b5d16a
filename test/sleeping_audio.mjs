#!/usr/bin/env node
// A page test can't suspend the browser's audio. This plays the built site in Chromium, suspends
// its real AudioContext, and measures the signal that comes out.
import assert from "node:assert/strict"
import { spawn } from "node:child_process"
import { once } from "node:events"
import { mkdtemp, readFile, rm } from "node:fs/promises"
import { createServer } from "node:http"
import { tmpdir } from "node:os"
import { extname, join } from "node:path"
import { setTimeout as sleep } from "node:timers/promises"

// This runs in the page, before the page's own script, and plays the browser's part.
function tapAudio() {
  const audio = (window.audio = { refusal: null, wakes: 0, notes: 0 })
  const { resume } = AudioContext.prototype
  window.AudioContext = class extends AudioContext {
    constructor() {
      super()
      Object.assign(audio, { context: this, tap: new GainNode(this) })
      audio.tap.connect(super.destination)
    }

    get destination() { return audio.tap }

    // A browser may refuse with an error, or by never answering.
    resume() {
      audio.wakes += 1
      if (audio.refusal === "error") return Promise.reject(new DOMException("", "NotAllowedError"))
      return audio.refusal === "no answer" ? new Promise(() => {}) : super.resume()
    }
  }

  const { start } = OscillatorNode.prototype
  OscillatorNode.prototype.start = function (when) {
    audio.notes += 1
    start.call(this, when)
    if (audio.suspendsOnNote) queueMicrotask(() => audio.context.suspend())
  }

  // The loudest sample from now until the audio has run for a second, and `isDone` holds.
  audio.listen = async (isDone = () => true) => {
    const ear = audio.tap.connect(new AnalyserNode(audio.context, { fftSize: 32768 }))
    const [samples, end] = [new Float32Array(ear.fftSize), audio.context.currentTime + 1]
    let peak = 0
    while (audio.context.currentTime < end || !isDone()) {
      await new Promise(done => setTimeout(done, 20))
      ear.getFloatTimeDomainData(samples)
      peak = Math.max(peak, ...samples)
    }

    return peak
  }

  audio.resumeAndListen = () => Promise.all([audio.listen(), resume.call(audio.context)])
    .then(([peak]) => peak)

  // Volleys go three times as fast.
  const nextFrame = requestAnimationFrame
  window.requestAnimationFrame = run => nextFrame(now => run(now * 3))
}

const types = { ".html": "text/html", ".js": "text/javascript", ".css": "text/css" }
const server = createServer(async (request, response) => {
  const path = new URL(request.url, "http://site").pathname.replace(/\/$/, "/index.html")
  const body = await readFile(join(process.env.SITE, path)).catch(() => null)
  response.writeHead(body ? 200 : 404, { "content-type": types[extname(path)] ?? "" }).end(body)
}).listen(0, "127.0.0.1")

// Chromium's own sandbox can't start as root.
const profile = await mkdtemp(join(tmpdir(), "sleeping-audio-"))
const flags = ["--headless", "--mute-audio", "--remote-debugging-pipe", `--user-data-dir=${profile}`]
if (process.getuid() === 0) flags.push("--no-sandbox")
const chromium = spawn(process.env.CHROME_PATH ?? "chromium", flags, {
  stdio: ["ignore", "ignore", "ignore", "pipe", "pipe"],
  timeout: 300_000,
})

const exited = once(chromium, "exit")
const waiting = []
let unread = ""
chromium.stdio[4].on("data", data => {
  const messages = (unread + data).split("\0")
  unread = messages.pop()
  for (const message of messages.map(text => JSON.parse(text))) waiting[message.id]?.(message)
})

async function send(method, params, sessionId) {
  const reply = new Promise(done => waiting.push(done))
  chromium.stdio[3].write(JSON.stringify({ id: waiting.length - 1, method, params, sessionId }) + "\0")
  const { result, error } = await Promise.race([reply, exited.then(() => ({ error: "it exited" }))])
  assert.equal(error ?? result.exceptionDetails, undefined)
  return result
}

const { targetId } = await send("Target.createTarget", { url: "about:blank" })
const { sessionId } = await send("Target.attachToTarget", { targetId, flatten: true })

async function inPage(expression) {
  const options = { expression, awaitPromise: true, returnByValue: true, userGesture: true }
  return (await send("Runtime.evaluate", options, sessionId)).result.value
}

const button = label => `[...document.querySelectorAll("button:enabled")]
  .find(button => (button.ariaLabel ?? button.textContent) === "${label}")`

async function until(condition) {
  const deadline = Date.now() + 90_000
  while (!await inPage(`Boolean(${condition})`)) {
    assert(Date.now() < deadline, `this never came true: ${condition}`)
    await sleep(50)
  }
}

async function press(label) {
  await until(button(label))
  await inPage(`audio.wakes = audio.notes = 0; ${button(label)}.click()`)
}

// Presses a button that sets the balls off, and waits for them to land.
async function fly(label, afterward = label) {
  await press(label)
  await until(`!${button(afterward)}`)
  await until(button(afterward))
  return inPage(`({ wakes: audio.wakes, notes: audio.notes, state: audio.context.state })`)
}

// Every ball but perhaps the first is hit with its notes, and they make a signal.
async function expectHeard(label) {
  await press(label)
  await inPage("void (audio.heard = audio.listen(() => audio.notes >= 10))")
  await until("audio.notes >= 10")
  assert(await inPage("audio.heard") > 0.01, "the woken audio was silent")
}

const suspend = refusal => inPage(`audio.refusal = "${refusal}"; audio.context.suspend()`)

try {
  // The seventh hole has five volleys of six balls, and a ball is hit with two notes.
  const game = { course: 42, hole: 7, card: [50, 50, 50, 50, 50, 50] }
  const source = `(${tapAudio})(); localStorage.game ??= '${JSON.stringify(game)}'`
  await send("Page.enable", {}, sessionId)
  await send("Page.addScriptToEvaluateOnNewDocument", { source }, sessionId)
  await send("Page.navigate", { url: `http://127.0.0.1:${server.address().port}/` }, sessionId)
  assert.equal((await fly("Hit the balls")).notes, 12)

  for (const refusal of ["no answer", "error"]) {
    await suspend(refusal)
    const refused = await fly("Hit the balls")
    assert.equal(await inPage("audio.resumeAndListen()"), 0, "missed notes were saved up")
    assert.deepEqual(refused, { wakes: 1, notes: 0, state: "suspended" })
    assert.equal(await inPage(`document.querySelector("#notices")?.textContent ?? ""`), "")
  }

  await suspend("none")
  await press("Turn the sound off")
  assert.deepEqual(await fly("Hit the balls"), { wakes: 0, notes: 0, state: "suspended" })
  await press("Turn the sound on")
  await expectHeard("Hit the balls")

  // A tune's notes are all handed over at once, so here it's suspended with some still to come.
  for (const letter of "ABC") await press(`Add marker ${letter}`)
  await inPage("audio.suspendsOnNote = true")
  assert((await fly("Lock in my guess", "Play the replay")).notes > 0)
  assert.equal(await inPage("audio.resumeAndListen()"), 0, "the rest of a tune was saved up")
  await inPage("audio.suspendsOnNote = false")
  await suspend("none")
  await expectHeard("Play the replay")
} finally {
  chromium.kill()
  server.close()
  await exited
  await rm(profile, { recursive: true, force: true, maxRetries: 10 })
}
