// How a marker is taken hold of, moved and sized.
import ./range { Mass }
import ./scoring { yards_between }
import ./vector { Vector }

pub const first_weight = 50

// A marker is drawn with a dashed halo that widens with its weight, and has a knob on it to pull.
const least_halo = 24.0
const yards_per_megaton = 0.6

pub fn halo_radius(marker: Mass) -> F64 { least_halo + F64(marker.weight) * yards_per_megaton }

// The knob faces the middle of the range, so that it's always in reach.
pub fn knob(marker: Mass) -> Vector {
  side = if marker.x <= range.length / 2 { 1.0 } else { -1.0 }
  marker.center() + Vector { x: side * halo_radius(marker) }
}

pub type Part = body | knob

// What's being held, and where the pointer took hold of it.
pub data Grip { index: Int, marker: Mass, part: Part, from: Vector }

// What a press at this point takes hold of. It may miss a knob by `leeway` yards.
pub fn grip_at(markers: [Mass], point: Vector, leeway: F64) -> Grip? {
  var grips = List<(F64, Grip)>()
  for index, marker in markers {
    grip = Grip { index, marker, part: :body, from: point }
    (to_center, to_knob) = (point.distance_to(marker.center()), point.distance_to(knob(marker)))
    if to_center <= halo_radius(marker) + leeway { grips.push((to_center, grip)) }
    if to_knob <= leeway { grips.push((to_knob, Grip { ..grip, part: :knob })) }
  }

  (try grips.min_by(found => found.0)).1
}

// The marker as it is once the pointer has got to `point`. It doesn't jump when it's first held.
pub fn Grip.dragged_to(self, point: Vector) -> Mass {
  center = @marker.center()
  match @part {
    :body => moved(@marker, point - @from)
    :knob => {
      pulled = point.distance_to(center) - @from.distance_to(center)
      heavier(@marker, (pulled / yards_per_megaton).round().to_int_clamped(-999, 999))
    }
  }
}

pub fn new_marker(point: Vector) -> Mass { moved(Mass { x: 0, y: 0, weight: first_weight }, point) }

// Markers that are added without a pointer start side by side, halfway down the range.
pub fn marker_beside(others: [Mass]) -> Mass {
  require others.size < 3

  // Its center is outside even the heaviest marker's circle, which reaches 42 yards.
  claim every other in others { yards_between(result, other) >= 75 }

  // Each has a spot of its own, and takes another if that's crowded. Two can't crowd all three.
  spots = [300, 150, 450].map(y => Mass { x: 450, y, weight: first_weight })
  clear = spots.filter(spot => others.all(other => yards_between(spot, other) >= 75))
  if clear.has(spots[others.size]) { spots[others.size] } else { clear[0] }
}

// A marker stops at the edge of the range.
pub fn moved(marker: Mass, by: Vector) -> Mass {
  to = marker.center() + by
  x = to.x.round().to_int_clamped(0, range.length)
  y = to.y.round().to_int_clamped(0, range.width)
  Mass { ..marker, x, y }
}

pub fn heavier(marker: Mass, megatons: Int) -> Mass {
  Mass { ..marker, weight: (marker.weight + megatons).clamp(range.lightest, range.heaviest) }
}
