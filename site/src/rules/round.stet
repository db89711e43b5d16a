// A round is the hidden asteroids and the shots that are hit past them. This file decides whether
// one is fair.
import ./flight { Flight, Shot, fly, pull_at }
import ./range { Mass }

pub const most_asteroids = 3

// A ball is passing an asteroid for this many ticks before it's nearest, and as many after.
const passing_ticks = 40

// A ball that stays further off than this many yards isn't passing the asteroid at all.
const widest_pass = 200.0

// A bend is visible if the ball turns by this many degrees, and is moved by this many yards.
const visible_turn = 15.0
const visible_shift = 40.0

// The rule as README.md gives it. It has its own numbers, so that changing those above breaks the
// proof.
spec fn shows(asteroid: Mass, others: [Mass], real: Flight, without: Flight) -> Bool {
  (any tick in 40..real.points.size - 41 { swerves_at(tick, asteroid, others, real) })
    and (any tick in 0..min(real.last_tick(), without.last_tick()) {
      is_aside_at(tick, real, without)
    })
}

spec fn is_aside_at(tick: Int, real: Flight, without: Flight) -> Bool {
  require 0 <= tick < min(real.last_tick(), without.last_tick())

  line = without.heading(tick)
  line.cross(real.at(tick) - without.at(tick)).abs() / line.length() >= 40.0
}

// The 80 ticks round this one are 1⅓ seconds.
spec fn swerves_at(tick: Int, asteroid: Mass, others: [Mass], real: Flight) -> Bool {
  require 40 <= tick < real.points.size - 41

  point = real.points[tick]
  rightward = real.heading(tick - 40).degrees_to(real.heading(tick + 40))
  to_the_right = real.heading(tick).cross(asteroid.center() - point)
  point.distance_to(asteroid.center()) <= 200.0
    and pull_at(point, [asteroid]).length() > pull_at(point, others).length()
    and ((to_the_right > 0.0 and rightward >= 15.0) or (to_the_right < 0.0 and rightward <= -15.0))
}

// Only `Round.of` can make one of these, so no other code can put an unfair round in play.
pub type Round { pub readonly asteroids: List<Mass>, pub readonly shots: List<Shot> }
  claim 1 <= @asteroids.size <= most_asteroids
  claim every index, asteroid in @asteroids {
    others = all_but(@asteroids, index)
    any shot in @shots {
      shows(asteroid, others, fly(shot, @asteroids), fly(shot, others))
    }
  }

pub fn Round.of(take asteroids: List<Mass>, take shots: List<Shot>) -> Round? {
  claim if result is some(round) {
    round.asteroids == asteroids and identical(round.shots, shots)
  }

  // It turns down no round that passes the check.
  claim if result is none and 1 <= asteroids.size <= 3 {
    any index in 0..asteroids.size {
      every shot in shots { not visibly_bends(asteroids, index, shot) }
    }
  }

  if not (1 <= asteroids.size <= most_asteroids) { return none }
  for index in 0..asteroids.size {
    if not shots.any(shot => visibly_bends(asteroids, index, shot)) { return none }
  }

  Round { asteroids, shots }
}

// Each test rules out a way to hide. A ball that runs straight between two asteroids depends on
// both and shows neither, and one that swerves near a pebble may really be turning for a boulder.
pub fn visibly_bends(asteroids: [Mass], index: Int, shot: Shot) -> Bool {
  claim if result {
    rest = all_but(asteroids, index)
    shows(asteroids[index], rest, fly(shot, asteroids), fly(shot, rest))
  }

  asteroid = asteroids[index]
  others = all_but(asteroids, index)
  real = fly(shot, asteroids)
  prove if turn_toward(asteroid, real) >= visible_turn
      and has_the_main_pull(asteroid, others, real) {
    tick = real.tick_nearest(asteroid.center())
    40 <= tick < real.points.size - 41 and swerves_at(tick, asteroid, others, real)
  }

  turn_toward(asteroid, real) >= visible_turn
    and has_the_main_pull(asteroid, others, real)
    and widest_shift(real, fly(shot, others)) >= visible_shift
}

fn all_but(asteroids: [Mass], index: Int) -> List<Mass> {
  require 0 <= index < asteroids.size
  claim result.size == asteroids.size - 1
  claim every at, other in result {
    other == asteroids[if at < index { at } else { at + 1 }]
  }

  asteroids[..index] + asteroids[index + 1..]
}

// Whether the ball comes near the asteroid, and is pulled harder there by it than by all the rest.
fn has_the_main_pull(asteroid: Mass, others: [Mass], flight: Flight) -> Bool {
  point = flight.at(flight.tick_nearest(asteroid.center()))
  point.distance_to(asteroid.center()) <= widest_pass
    and pull_at(point, [asteroid]).length() > pull_at(point, others).length()
}

// How many degrees a ball turns toward an asteroid while passing it. A pass that isn't wholly on
// the range can't be watched, so it counts for nothing.
fn turn_toward(asteroid: Mass, flight: Flight) -> F64 {
  nearest = flight.tick_nearest(asteroid.center())
  if nearest < passing_ticks or nearest + passing_ticks >= flight.last_tick() { return 0.0 }

  turn = flight.heading(nearest - passing_ticks).degrees_to(flight.heading(nearest + passing_ticks))
  side = flight.heading(nearest).cross(asteroid.center() - flight.at(nearest))
  if side > 0.0 { turn } else if side < 0.0 { -turn } else { 0.0 }
}

// The furthest that a ball gets to either side of another's line, while both are in flight.
fn widest_shift(flight: Flight, other: Flight) -> F64 {
  claim if result >= 40.0 {
    any tick in 0..min(flight.last_tick(), other.last_tick()) { is_aside_at(tick, flight, other) }
  }

  var widest = 0.0
  for tick in 0..min(flight.last_tick(), other.last_tick()) {
    invariant if widest >= 40.0 {
      any earlier in 0..tick { is_aside_at(earlier, flight, other) }
    }

    line = other.heading(tick)
    widest = max(widest, line.cross(flight.at(tick) - other.at(tick)).abs() / line.length())
  }

  widest
}
