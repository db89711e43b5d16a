type Side = Int where 200 <= it <= 4000

test "all of the range is on the canvas, and a pixel leads back to its point" (
  width: Side,
  height: Side,
  x: range.Along,
  y: range.Across,
) {
  camera = Camera { width: F64(width), height: F64(height) }
  point = Vector { x: F64(x), y: F64(y) }
  pixel = camera.to_screen(point)
  expect 0.0 < pixel.x < camera.width and 0.0 < pixel.y < camera.height
  expect camera.to_range(pixel).distance_to(point) < 1e-6
}

test "balls fly to the right on a wide canvas, and upward on a tall one" {
  tee = Vector { x: 0.0, y: 300.0 }
  expect Camera { width: 990.0, height: 664.0 }.to_screen(tee) == Vector { x: 69.0, y: 332.0 }
  expect Camera { width: 664.0, height: 990.0 }.to_screen(tee) == Vector { x: 332.0, y: 921.0 }
}

test "words are whole on any screen, and are moved only if they wouldn't be" (
  screen: (u8, u8),
  yards: (u8, u8),
  pixels: (u8, u8),
) {
  camera = Camera { width: 200.0 + 8.0 * F64(screen.0), height: 200.0 + 8.0 * F64(screen.1) }
  point = Vector { x: 5.0 * F64(yards.0) - 100.0, y: 4.0 * F64(yards.1) - 100.0 }
  half = Vector { x: F64(pixels.0 / 4), y: F64(pixels.1 / 16) }
  at = camera.place_words(point, half * 2.0)
  expect half.x <= at.x <= camera.width - half.x and half.y <= at.y <= camera.height - half.y
  wanted = camera.to_screen(point)
  if half.x + 2.0 <= wanted.x <= camera.width - half.x - 2.0 { expect at.x == wanted.x }
  if half.y + 2.0 <= wanted.y <= camera.height - half.y - 2.0 { expect at.y == wanted.y }
}
