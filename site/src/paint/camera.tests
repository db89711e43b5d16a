type Side = Int where 200 <= it <= 4000

test "all of the range is on the canvas, and a pixel leads back to its point" (
  width: Side,
  height: Side,
  x: range.Along,
  y: range.Across,
) {
  camera = Camera { width: F64(width), height: F64(height) }
  point = Vector { x: F64(x), y: F64(y) }
  pixel = camera.to_screen(point)
  expect 0.0 < pixel.x < camera.width and 0.0 < pixel.y < camera.height
  expect camera.to_range(pixel).distance_to(point) < 1e-6
}

test "balls fly to the right on a wide canvas, and upward on a tall one" {
  tee = Vector { x: 0.0, y: 300.0 }
  expect Camera { width: 990.0, height: 664.0 }.to_screen(tee) == Vector { x: 69.0, y: 332.0 }
  expect Camera { width: 664.0, height: 990.0 }.to_screen(tee) == Vector { x: 332.0, y: 921.0 }
}
