#!/usr/bin/env node
// A page test can't take a canvas's picture away. This restarts Chromium's real graphics process
// under the built site, and compares the range's pixels with what they were.
import assert from "node:assert/strict"
import { setTimeout as sleep } from "node:timers/promises"
import { close, inPage, send, until } from "./shared/chromium.mjs"
import { openExactGame } from "./shared/game.mjs"

// This runs in the page. It reads a copy of the range, since a canvas that's read is soon taken off
// the graphics process.
function pixels() {
  const copy = new OffscreenCanvas(range.width, range.height).getContext("2d")
  copy.drawImage(range, 0, 0)
  return copy.getImageData(0, 0, range.width, range.height).data
}

async function expectRangeBack() {
  await sleep(1000)
  const saved = await inPage("localStorage.game")
  assert(await inPage("(window.before = pixels()).some(Boolean)"), "the range was blank to begin with")
  await inPage("window.isRestored = false")
  await send("Browser.crashGpuProcess")
  await until("isRestored")
  await sleep(1000)
  const changed = await inPage("pixels().filter((part, at) => part !== before[at]).length")
  assert.equal(changed, 0, "the range doesn't look as it did")
  assert.equal(await inPage("localStorage.game"), saved)
}

try {
  await openExactGame(3, `${pixels}
    addEventListener("contextrestored", () => { window.isRestored = true }, { capture: true })`)
  await expectRangeBack()

  await inPage(`document.querySelector(".lock").click()`)
  await until(`document.querySelector("[aria-label='Play the replay']")`)
  await expectRangeBack()
} finally {
  await close()
}
