// A round is the hidden asteroids and the shots that are hit past them. This file decides whether
// one is fair.
import ./flight { Flight, Shot, fly, pull_at }
import ./range { Mass }

pub const most_asteroids = 3

// A ball is passing an asteroid for this many ticks before it's nearest, and as many after.
const passing_ticks = 40

// A ball that stays further off than this many yards isn't passing the asteroid at all.
const widest_pass = 200.0

// A bend is visible if the ball turns by this many degrees, and is moved by this many yards.
const visible_turn = 15.0
const visible_shift = 40.0

// Only `Round.of` can make one of these, so no other code can put an unfair round in play.
pub type Round { pub readonly asteroids: List<Mass>, pub readonly shots: List<Shot> }
  claim 1 <= @asteroids.size <= most_asteroids
  claim every index in 0..@asteroids.size {
    any shot in @shots { visibly_bends(@asteroids, index, shot) }
  }

pub fn Round.of(take asteroids: List<Mass>, take shots: List<Shot>) -> Round? {
  claim if result is some(round) {
    round.asteroids == asteroids and identical(round.shots, shots)
  }

  if not (1 <= asteroids.size <= most_asteroids) { return none }
  for index in 0..asteroids.size {
    if not shots.any(shot => visibly_bends(asteroids, index, shot)) { return none }
  }

  Round { asteroids, shots }
}

// Each test rules out a way to hide. A ball that runs straight between two asteroids depends on
// both and shows neither, and one that swerves near a pebble may really be turning for a boulder.
pub fn visibly_bends(asteroids: [Mass], index: Int, shot: Shot) -> Bool {
  asteroid = asteroids[index]
  others = asteroids[..index] + asteroids[index + 1..]
  real = fly(shot, asteroids)
  turn_toward(asteroid, real) >= visible_turn
    and has_the_main_pull(asteroid, others, real)
    and widest_shift(real, fly(shot, others)) >= visible_shift
}

// Whether the ball comes near the asteroid, and is pulled harder there by it than by all the rest.
fn has_the_main_pull(asteroid: Mass, others: [Mass], flight: Flight) -> Bool {
  point = flight.at(flight.tick_nearest(asteroid.center()))
  point.distance_to(asteroid.center()) <= widest_pass
    and pull_at(point, [asteroid]).length() > pull_at(point, others).length()
}

// How many degrees a ball turns toward an asteroid while passing it. A pass that isn't wholly on
// the range can't be watched, so it counts for nothing.
fn turn_toward(asteroid: Mass, flight: Flight) -> F64 {
  nearest = flight.tick_nearest(asteroid.center())
  if nearest < passing_ticks or nearest + passing_ticks >= flight.last_tick() { return 0.0 }

  turn = flight.heading(nearest - passing_ticks).degrees_to(flight.heading(nearest + passing_ticks))
  side = flight.heading(nearest).cross(asteroid.center() - flight.at(nearest))
  turn * side.sign()
}

// The furthest that a ball gets to either side of another's line, while both are in flight.
fn widest_shift(flight: Flight, other: Flight) -> F64 {
  var widest = 0.0
  for tick in 0..min(flight.last_tick(), other.last_tick()) {
    line = other.heading(tick)
    widest = max(widest, line.cross(flight.at(tick) - other.at(tick)).abs() / line.length())
  }

  widest
}
