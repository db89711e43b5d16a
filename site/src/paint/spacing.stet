// Finds room on the canvas for the shots' numbers. Everything here is in pixels.
import ../rules/vector { Vector }
import ./camera { Camera }

// Each number gets a square that's this wide.
pub const room = 20.0

// Something that a number which has to move shouldn't be moved onto.
pub data Obstacle { center: Vector, size: Vector }

// A number belongs on its anchor, or else beside it, and for choice in line with `direction`.
pub data Wish { anchor: Vector, sits_on_anchor: Bool, direction: Vector }

// These are degrees from a wish's direction, best first.
const turns: List<Int> = [
  0, 180, 22, -22, 158, -158, 45, -45, 135, -135, 68, -68, 112, -112, 90, -90,
]

// The center of each number, which is none only if the canvas is too small to hold it.
pub fn spread(wishes: [Wish], obstacles: [Obstacle], camera: Camera) -> List<Vector?> {
  claim result.size == wishes.size
  claim every found in result {
    if found is some(spot) {
      10.0 <= spot.x <= camera.width - 10.0 and 10.0 <= spot.y <= camera.height - 10.0
    }
  }

  claim every later in 0..result.size {
    every earlier in 0..later {
      if result[later] is some(spot) and result[earlier] is some(other) {
        (spot.x - other.x).abs() >= 20.0 or (spot.y - other.y).abs() >= 20.0
      }
    }
  }

  var spots = List<Vector?>()
  for wish in wishes { spots.push(nearest_room(wish, spots, obstacles, camera)) }
  spots
}

fn nearest_room(wish: Wish, taken: [Vector?], obstacles: [Obstacle], camera: Camera) -> Vector? {
  claim if result is some(spot) { is_free(spot, taken, camera) }

  if wish.sits_on_anchor and is_free(wish.anchor, taken, camera) { return wish.anchor }
  heading = wish.direction.y.atan2(wish.direction.x)
  for reach in 17..(camera.width + camera.height).to_int_clamped() by 4 {
    for turn in turns {
      angle = heading + F64(turn).to_radians()
      spot = wish.anchor + Vector { x: angle.cos(), y: angle.sin() } * F64(reach)
      if is_free(spot, taken, camera) and not obstacles.any(it => it.is_under(spot)) { return spot }
    }
  }

  none
}

fn is_free(spot: Vector, taken: [Vector?], camera: Camera) -> Bool {
  is_whole(spot, camera) and taken.all(found => found is not some(other) or are_apart(spot, other))
}

fn is_whole(spot: Vector, camera: Camera) -> Bool {
  edge = room / 2.0
  edge <= spot.x <= camera.width - edge and edge <= spot.y <= camera.height - edge
}

fn are_apart(spot: Vector, other: Vector) -> Bool {
  (spot.x - other.x).abs() >= room or (spot.y - other.y).abs() >= room
}

fn Obstacle.is_under(self, spot: Vector) -> Bool {
  (spot.x - @center.x).abs() < (@size.x + room) / 2.0
    and (spot.y - @center.y).abs() < (@size.y + room) / 2.0
}
