#!/usr/bin/env node
// A page test can't see the cursor. This moves Chromium's mouse over the built site, and reads it.
import assert from "node:assert/strict"
import { close, inPage, sendToTab, until } from "./shared/chromium.mjs"
import { firstAsteroid, openExactGame, pixelOf, settle } from "./shared/game.mjs"

async function cursorAt(point) {
  await sendToTab("Input.dispatchMouseEvent", { type: "mouseMoved", ...await pixelOf(point) })
  await settle()
  return inPage(`getComputedStyle(document.querySelector("#range:hover")).cursor`)
}

const cursors = async () => ({
  marker: await cursorAt(firstAsteroid),
  ground: await cursorAt({ x: 300, y: 100 }),
  machine: await cursorAt({ x: -38, y: 300 }),
})

async function press(button, nextScreen) {
  await inPage(`document.querySelector("${button}").click()`)
  await until(`document.querySelector("${nextScreen}")`)
}

try {
  const screen = { width: 1280, height: 800, deviceScaleFactor: 1, mobile: false }
  await sendToTab("Emulation.setDeviceMetricsOverride", screen)
  await openExactGame(1)
  assert.deepEqual(await cursors(), { marker: "grab", ground: "crosshair", machine: "crosshair" })

  await press("#aim", ".aim")
  assert.deepEqual(await cursors(), { marker: "crosshair", ground: "crosshair", machine: "grab" })

  await press(".volleys .second", ".lock")
  await press(".lock", "#verdict")
  assert.deepEqual(await cursors(), { marker: "auto", ground: "auto", machine: "auto" })
} finally {
  await close()
}
