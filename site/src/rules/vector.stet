// A position or a velocity in the plane, with y pointing down.
pub data Vector { x: F64 = 0.0, y: F64 = 0.0 }
pub Vector is vector

pub fn Vector.dot(self, other: Vector) -> F64 { @x * other.x + @y * other.y }

// This is positive if `other` points to the right of this vector, and negative if to the left.
pub fn Vector.cross(self, other: Vector) -> F64 { @x * other.y - @y * other.x }

pub fn Vector.length(self) -> F64 { @dot(self).sqrt() }
pub fn Vector.distance_to(self, other: Vector) -> F64 { (other - self).length() }

// The point that is `share` of the way from here to `other`.
pub fn Vector.toward(self, other: Vector, share: F64) -> Vector { self + (other - self) * share }

// The angle from this direction round to `other`, where a turn to the right is positive.
pub fn Vector.degrees_to(self, other: Vector) -> F64 {
  @cross(other).atan2(@dot(other)).to_degrees()
}
