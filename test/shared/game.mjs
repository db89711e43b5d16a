// The game that scripts start from, and where its range is on the screen.
import { inPage, openSite, until } from "./chromium.mjs"

// This is the same as `first_asteroid` in site/src/helpers/games.tests.
export const firstAsteroid = { x: 717, y: 300, weight: 68 }

// Opens course 42's first hole with its marker just right. `source` is as for `openSite`.
export async function openExactGame(volleysUsed, source = "") {
  const game = { course: 42, hole: 1, markers: [firstAsteroid], volleys_used: volleysUsed }
  await openSite(`${source}; localStorage.game ??= '${JSON.stringify(game)}'`)
  await until(`document.querySelector(".lock")`)
}

// The window's pixel at a point of the range, as site/src/paint/camera.stet fits it.
export async function pixelOf(point) {
  const { x, y, width, height } = await inPage("range.getBoundingClientRect().toJSON()")
  const scale = Math.min(Math.max(width, height) / 990, Math.min(width, height) / 664)
  const [along, across] = [(point.x - 426) * scale, (point.y - 300) * scale]
  const [right, down] = height > width ? [across, -along] : [along, across]
  return { x: x + width / 2 + right, y: y + height / 2 + down }
}

// Lets the page hear what has been sent to it, and draw.
export const settle = () =>
  inPage("new Promise(done => requestAnimationFrame(() => requestAnimationFrame(done)))")
