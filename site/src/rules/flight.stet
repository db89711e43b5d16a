// The physics. Every ball in the game, real or guessed, is flown by `fly`.
import ./range { Across, Mass }
import ./vector { Vector }

pub const ticks_per_second = 60

// A ball that's caught in an orbit burns out after this long.
pub const longest_flight = 7 * ticks_per_second

const gravity = 21_000.0

// The pull levels off this near to a center, so a ball can cross a marker without being flung away
// at an absurd speed.
const softening = 22.0

// Who aimed a shot. It makes no difference to the flight.
pub type Owner = machine | player

// How the machine hits one ball: from where on its rail, and how fast in yards a second.
pub data Shot { tee: Across, velocity: Vector, owner: Owner = :machine }

pub fn Shot.start(self) -> Vector { Vector { x: 0.0, y: F64(@tee) } }

// Where a ball is at each tick, from the tee until it reaches the net round the range or burns out.
pub type Flight { pub readonly points: List<Vector> }
  claim 1 <= @points.size <= 7 * 60 + 1
  claim every point in @points { range.contains(point) }

pub fn fly(shot: Shot, masses: [Mass]) -> Flight {
  claim result.points[0] == shot.start()

  tick_seconds = 1.0 / F64(ticks_per_second)
  var position = shot.start(), velocity = shot.velocity
  var points: List<Vector> = [position]
  while points.size <= longest_flight {
    velocity += pull_at(position, masses) * tick_seconds
    position += velocity * tick_seconds
    if not range.contains(position) { break }
    points.push(position)
  }

  Flight { points }
}

// The acceleration of a ball at this point, by Newton's inverse square law.
pub fn pull_at(point: Vector, masses: [Mass]) -> Vector {
  var pull = Vector {}
  for mass in masses {
    offset = mass.center() - point
    squared = offset.dot(offset) + softening * softening
    pull += offset * (gravity * F64(mass.weight) / (squared * squared.sqrt()))
  }

  pull
}

pub fn Flight.last_tick(self) -> Int { @points.size - 1 }

// Before its flight a ball is on the tee, and afterward it stays where it ended.
pub fn Flight.at(self, tick: Int) -> Vector { @points[tick.clamp(0, @last_tick())] }

// How far the ball moves in this tick, and which way.
pub fn Flight.heading(self, tick: Int) -> Vector { @at(tick + 1) - @at(tick) }

pub fn Flight.tick_nearest(self, point: Vector) -> Int {
  var nearest = 0
  for tick, position in @points {
    if position.distance_to(point) < @at(nearest).distance_to(point) { nearest = tick }
  }

  nearest
}
