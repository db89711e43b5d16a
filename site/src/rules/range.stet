// The driving range, and the masses that can be on it. Distances are in yards, with x running away
// from the machine and y across the range. Weights are in megatons.
import ./vector { Vector }

pub const length = 900
pub const width = 600
pub const lightest = 10
pub const heaviest = 100

pub type Along = Int where 0 <= it <= length
pub type Across = Int where 0 <= it <= width
pub type Weight = Int where lightest <= it <= heaviest

// A real asteroid and the player's marker are both a Mass, so the physics can't tell them apart.
pub data Mass { x: Along, y: Across, weight: Weight }

pub fn Mass.center(self) -> Vector { Vector { x: F64(@x), y: F64(@y) } }

// How large a rock of this weight is.
pub fn Mass.radius(self) -> F64 { 4.2 * F64(@weight).sqrt() }

pub fn contains(point: Vector) -> Bool {
  0.0 <= point.x <= F64(length) and 0.0 <= point.y <= F64(width)
}
