// Reading what's painted at a point of the range.
import test_tabs { BrowserTab, TestColor, css }
import ../paint/camera { Camera }
import ../rules/vector { Vector }

pub fn canvas() -> Text { css("#range") }

pub fn camera_of(tab: BrowserTab) -> Camera {
  box = tab.bounding_box(canvas())
  Camera { width: box.width, height: box.height }
}

pub fn pixel_of(tab: BrowserTab, point: Vector) -> Vector { camera_of(tab).to_screen(point) }

pub fn colors_at(tab: BrowserTab, points: [Vector]) -> List<TestColor> {
  fitted = camera_of(tab)
  points.map(point => {
    pixel = fitted.to_screen(point)
    tab.color_at(canvas(), pixel.x, pixel.y)
  })
}

pub fn color_on_range(tab: BrowserTab, point: Vector) -> TestColor { colors_at(tab, [point])[0] }

// Whether a real ball, or its trail, is at this point.
pub fn is_gold(tab: BrowserTab, point: Vector) -> Bool {
  color = color_on_range(tab, point)
  color.a > 150 and color.r > 230 and color.g > 180
}

// Whether a marker, or a guessed flight's trail, is at this point.
pub fn is_blue(tab: BrowserTab, point: Vector) -> Bool {
  color = color_on_range(tab, point)
  color.a > 150 and color.b > 240 and color.r < 130
}

// Whether a parting is marked at this point.
pub fn is_pink(tab: BrowserTab, point: Vector) -> Bool {
  color = color_on_range(tab, point)
  color.a > 200 and color.r > 240 and color.g < 130
}

// Whether an own ball, or its trail, is within a few yards of this point.
pub fn is_violet(tab: BrowserTab, point: Vector) -> Bool {
  [0.0, -5.0, 5.0].any(aside => {
    color = color_on_range(tab, point + Vector { y: aside })
    color.a > 150 and color.b > 240 and 170 < color.r < 215 and color.g < color.r - 20
  })
}

// A ball's glow tints a ring that's near it, so this asks only that it be bluer than red.
pub fn has_ring(tab: BrowserTab, center: Vector) -> Bool {
  rim = List.filled_by(6, angle => Vector { x: F64(angle).cos(), y: F64(angle).sin() } * 10.0)
  colors_at(tab, rim.map(offset => center + offset))
    .any(color => color.a > 200 and color.b > color.r + 50)
}
