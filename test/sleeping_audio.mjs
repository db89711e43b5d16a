#!/usr/bin/env node
// A page test can't suspend the browser's audio. This plays the built site in Chromium, suspends
// its real AudioContext, and measures the signal that comes out.
import assert from "node:assert/strict"
import { close, inPage, openSite, until } from "./shared/chromium.mjs"

// This runs in the page, before the page's own script, and plays the browser's part.
function tapAudio() {
  const audio = (window.audio = { refusal: null, wakes: 0, notes: 0 })
  const { resume } = AudioContext.prototype
  window.AudioContext = class extends AudioContext {
    constructor() {
      super()
      Object.assign(audio, { context: this, tap: new GainNode(this) })
      audio.tap.connect(super.destination)
    }

    get destination() { return audio.tap }

    // A browser may refuse with an error, or by never answering.
    resume() {
      audio.wakes += 1
      if (audio.refusal === "error") return Promise.reject(new DOMException("", "NotAllowedError"))
      return audio.refusal === "no answer" ? new Promise(() => {}) : super.resume()
    }
  }

  const { start } = OscillatorNode.prototype
  OscillatorNode.prototype.start = function (when) {
    audio.notes += 1
    start.call(this, when)
    if (audio.suspendsOnNote) queueMicrotask(() => audio.context.suspend())
  }

  // The loudest sample from now until the audio has run for a second, and `isDone` holds.
  audio.listen = async (isDone = () => true) => {
    const ear = audio.tap.connect(new AnalyserNode(audio.context, { fftSize: 32768 }))
    const [samples, end] = [new Float32Array(ear.fftSize), audio.context.currentTime + 1]
    let peak = 0
    while (audio.context.currentTime < end || !isDone()) {
      await new Promise(done => setTimeout(done, 20))
      ear.getFloatTimeDomainData(samples)
      peak = Math.max(peak, ...samples)
    }

    return peak
  }

  audio.resumeAndListen = () => Promise.all([audio.listen(), resume.call(audio.context)])
    .then(([peak]) => peak)

  // Volleys go three times as fast.
  const nextFrame = requestAnimationFrame
  window.requestAnimationFrame = run => nextFrame(now => run(now * 3))
}

const button = label => `[...document.querySelectorAll("button:enabled")]
  .find(button => (button.ariaLabel ?? button.textContent) === "${label}")`

async function press(label) {
  await until(button(label))
  await inPage(`audio.wakes = audio.notes = 0; ${button(label)}.click()`)
}

// Presses a button that sets the balls off, and waits for them to land.
async function fly(label, afterward = label) {
  await press(label)
  await until(`!${button(afterward)}`)
  await until(button(afterward))
  return inPage(`({ wakes: audio.wakes, notes: audio.notes, state: audio.context.state })`)
}

// Every ball but perhaps the first is hit with its notes, and they make a signal.
async function expectHeard(label) {
  await press(label)
  await inPage("void (audio.heard = audio.listen(() => audio.notes >= 10))")
  await until("audio.notes >= 10")
  assert(await inPage("audio.heard") > 0.01, "the woken audio was silent")
}

const suspend = refusal => inPage(`audio.refusal = "${refusal}"; audio.context.suspend()`)

try {
  // The seventh hole has five volleys of six balls, and a ball is hit with two notes.
  const game = { course: 42, hole: 7, card: [50, 50, 50, 50, 50, 50] }
  await openSite(`(${tapAudio})(); localStorage.game ??= '${JSON.stringify(game)}'`)
  assert.equal((await fly("Hit the balls")).notes, 12)

  for (const refusal of ["no answer", "error"]) {
    await suspend(refusal)
    const refused = await fly("Hit the balls")
    assert.equal(await inPage("audio.resumeAndListen()"), 0, "missed notes were saved up")
    assert.deepEqual(refused, { wakes: 1, notes: 0, state: "suspended" })
    assert.equal(await inPage(`document.querySelector("#notices")?.textContent ?? ""`), "")
  }

  await suspend("none")
  await press("Turn the sound off")
  assert.deepEqual(await fly("Hit the balls"), { wakes: 0, notes: 0, state: "suspended" })
  await press("Turn the sound on")
  await expectHeard("Hit the balls")

  // A tune's notes are all handed over at once, so here it's suspended with some still to come.
  for (const letter of "ABC") await press(`Add marker ${letter}`)
  await inPage("audio.suspendsOnNote = true")
  assert((await fly("Lock in my guess", "Play the replay")).notes > 0)
  assert.equal(await inPage("audio.resumeAndListen()"), 0, "the rest of a tune was saved up")
  await inPage("audio.suspendsOnNote = false")
  await suspend("none")
  await expectHeard("Play the replay")
} finally {
  await close()
}
