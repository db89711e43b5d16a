// Fits the range to a canvas of any size. On a tall one it stands upright, with the machine at the
// bottom.
import ../rules/range
import ../rules/vector { Vector }

// The picture has room behind the range for the machine, and round it for the yardage signs.
const framed = Vector { x: F64(range.length) + 90.0, y: F64(range.width) + 64.0 }
const focus = Vector { x: F64(range.length) / 2.0 - 24.0, y: F64(range.width) / 2.0 }

// The canvas's size is in CSS pixels.
pub data Camera { width: F64, height: F64 }

pub fn Camera.is_upright(self) -> Bool { @height > @width }

// How many pixels there are to a yard.
pub fn Camera.scale(self) -> F64 {
  fit = min(max(@width, @height) / framed.x, min(@width, @height) / framed.y)
  max(fit, 0.01)
}

pub fn Camera.to_screen(self, point: Vector) -> Vector {
  offset = (point - focus) * @scale()
  @middle() + if @is_upright() { Vector { x: offset.y, y: -offset.x } } else { offset }
}

// Where on the screen to center words that stand at this point and take up `size` pixels. They
// don't shrink with the range, so they're moved in if they would come within two pixels of an edge.
pub fn Camera.place_words(self, point: Vector, size: Vector) -> Vector {
  (at, room) = (@to_screen(point), size / 2.0 + Vector { x: 2.0, y: 2.0 })
  Vector { x: max(room.x, min(at.x, @width - room.x)), y: max(room.y, min(at.y, @height - room.y)) }
}

pub fn Camera.to_range(self, pixel: Vector) -> Vector {
  focus + @direction_on_range(pixel - @middle()) / @scale()
}

// Which way a direction on the screen points on the range.
pub fn Camera.direction_on_range(self, direction: Vector) -> Vector {
  if @is_upright() { Vector { x: -direction.y, y: direction.x } } else { direction }
}

fn Camera.middle(self) -> Vector { Vector { x: @width / 2.0, y: @height / 2.0 } }
