#!/usr/bin/env node
// A page test can turn a phone only by resizing it. This turns Chromium's screen upside down under a
// finger, which changes its angle and not its size.
import assert from "node:assert/strict"
import { close, inPage, sendToTab, until } from "./shared/chromium.mjs"
import { firstAsteroid, openExactGame, pixelOf, settle } from "./shared/game.mjs"

const hold = (type, angle) => sendToTab("Emulation.setDeviceMetricsOverride", {
  width: 390, height: 700, deviceScaleFactor: 1, mobile: true, screenOrientation: { type, angle },
})

async function touch(type, point) {
  const touchPoints = point ? [await pixelOf(point)] : []
  await sendToTab("Input.dispatchTouchEvent", { type, touchPoints })
  await settle()
}

const shownPlace = () => inPage(`document.querySelector(".place").textContent`)
const savedMarkers = () => inPage("JSON.parse(localStorage.game).markers")

async function dragMarker() {
  await touch("touchStart", firstAsteroid)
  await touch("touchMove", { x: 500, y: 200 })
  assert.equal(await shownPlace(), "500 yd out, 100 left")
}

try {
  await hold("portraitPrimary", 0)
  await sendToTab("Emulation.setTouchEmulationEnabled", { enabled: true })
  await openExactGame(3)
  await dragMarker()
  await hold("portraitSecondary", 180)
  await until("screen.orientation.angle === 180")
  assert.deepEqual(await inPage("[innerWidth, innerHeight]"), [390, 700])
  await touch("touchEnd")
  assert.equal(await shownPlace(), "717 yd out, center")
  assert.deepEqual(await savedMarkers(), [firstAsteroid])

  // With no turn, the same drag is kept.
  await dragMarker()
  await touch("touchEnd")
  assert.deepEqual(await savedMarkers(), [{ x: 500, y: 200, weight: 68 }])
} finally {
  await close()
}
