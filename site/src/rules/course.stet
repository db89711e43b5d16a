// Lays out the nine holes of a course. A course's number is all that it takes to lay it out again.
import random { Rng }
import ./flight { Shot, fly }
import ./range { Mass }
import ./round { Round }
import ./vector { Vector }

pub const hole_count = 9
pub const course_count = 9999

pub type CourseNumber = Int where 1 <= it <= course_count
pub type Hole = Int where 1 <= it <= hole_count

// Asteroids that were nearer than this would act as one, and couldn't be told apart.
const least_spacing = 170.0

// A real ball always misses a rock by this many yards, and lasts long enough to be followed.
const least_clearance = 14.0
const shortest_flight = 150

// No ball starts this near to either end of the machine's rail.
const rail_margin = 50

pub table asteroid_count(hole: Hole) -> Int {
  1..=2 => 1
  3..=6 => 2
  else  => 3
}

pub fn shot_count(hole: Hole) -> Int { 3 + asteroid_count(hole) }

// Draws layouts at random until one is fair.
pub fn round_at(course: CourseNumber, hole: Hole) -> Round {
  claim result.asteroids.size == asteroid_count(hole)
  claim result.asteroids.size == if hole < 3 { 1 } else if hole < 7 { 2 } else { 3 }

  var rng = random.stream(course, hole)
  loop {
    asteroids = List.filled_by(asteroid_count(hole), _ => random_asteroid(edit rng))
    if not are_spread_out(asteroids) { continue }
    shots = aim_shots(edit rng, asteroids, shot_count(hole)) else continue
    if Round.of(asteroids, shots) is some(fair) { return fair }
  }
}

// Stet promises that `below` gives the same numbers in every release, but not that `between` does.
fn draw(edit rng: Rng, low: Int, high: Int) -> Int { low + rng.below(high - low + 1) }

fn random_asteroid(edit rng: Rng) -> Mass {
  Mass { x: draw(edit rng, 220, 720), y: draw(edit rng, 100, 500), weight: draw(edit rng, 25, 85) }
}

fn are_spread_out(asteroids: [Mass]) -> Bool {
  for index, asteroid in asteroids {
    is_crowded = asteroids[..index].any(other => {
      other.center().distance_to(asteroid.center()) < least_spacing
    })

    if is_crowded { return false }
  }

  true
}

// The rail is split into a bay for each shot, so that between them they cover the range.
fn aim_shots(edit rng: Rng, asteroids: [Mass], count: Int) -> List<Shot>? {
  bay_width = (range.width - 2 * rail_margin) / count
  var shots = List<Shot>()
  for bay in 0..count {
    middle = rail_margin + bay * bay_width + bay_width / 2
    shots.push(try aim_shot(edit rng, asteroids, middle))
  }

  shots
}

fn aim_shot(edit rng: Rng, asteroids: [Mass], near: Int) -> Shot? {
  for _ in 0..12 {
    velocity = Vector { x: F64(draw(edit rng, 195, 235)), y: F64(draw(edit rng, -45, 45)) }
    shot = Shot { tee: near + draw(edit rng, -25, 25), velocity }
    if is_worth_watching(shot, asteroids) { return shot }
  }

  none
}

fn is_worth_watching(shot: Shot, asteroids: [Mass]) -> Bool {
  path = fly(shot, asteroids)
  shortest_flight <= path.last_tick() < flight.longest_flight and asteroids.all(rock => {
    nearest = path.at(path.tick_nearest(rock.center()))
    nearest.distance_to(rock.center()) >= rock.radius() + least_clearance
  })
}
