// How the player aims a ball of their own.
import ./flight { Shot }
import ./range
import ./vector { Vector }

pub const leftmost_tee = 50
pub const rightmost_tee = 550
pub const widest_angle = 30
pub const slowest = 120
pub const fastest = 300

// These are in yards across the range, degrees to the machine's right, and yards a second.
pub type Tee = Int where leftmost_tee <= it <= rightmost_tee
pub type Angle = Int where -widest_angle <= it <= widest_angle
pub type Speed = Int where slowest <= it <= fastest

pub data Aim { tee: Tee, angle: Angle, speed: Speed }

// The machine's rail runs behind the tee line.
pub const rail_x = -38.0

pub const first_aim = Aim { tee: 300, angle: 0, speed: 200 }

pub fn Aim.shot(self) -> Shot {
  claim result.tee == @tee and result.owner == :player

  radians = F64(@angle).to_radians()
  velocity = Vector { x: radians.cos(), y: radians.sin() } * F64(@speed)
  Shot { tee: @tee, velocity, owner: :player }
}

// A change to one of the three numbers, which stops at that one's limit.
pub type Step = tee(Int) | angle(Int) | speed(Int)

pub fn Aim.stepped(self, step: Step) -> Aim {
  match step {
    :tee(by) => Aim { ..self, tee: (@tee + by).clamp(leftmost_tee, rightmost_tee) }
    :angle(by) => Aim { ..self, angle: (@angle + by).clamp(-widest_angle, widest_angle) }
    :speed(by) => Aim { ..self, speed: (@speed + by).clamp(slowest, fastest) }
  }
}

// A pointer either turns the machine toward itself, or slides it. It holds the machine `aside`
// yards to the right of its tee, so that it doesn't jump.
pub type Hold = turning | sliding(aside: F64)

// What a press at this point takes hold of. It may miss the machine by `leeway` yards.
pub fn Aim.hold_at(self, point: Vector, leeway: F64) -> Hold? {
  if range.contains(point) { return :turning }
  machine = Vector { x: rail_x, y: F64(@tee) }
  if point.distance_to(machine) > -rail_x + leeway { return none }
  :sliding(point.y - machine.y)
}

pub fn Aim.dragged_to(self, hold: Hold, point: Vector) -> Aim {
  match hold {
    :turning => {
      degrees = Vector { x: 1.0 }.degrees_to(point - @shot().start())
      Aim { ..self, angle: degrees.round().to_int_clamped(-widest_angle, widest_angle) }
    }
    :sliding(aside) => Aim {
      ..self,
      tee: (point.y - aside).round().to_int_clamped(leftmost_tee, rightmost_tee),
    }
  }
}
