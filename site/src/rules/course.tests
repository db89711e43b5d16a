import fnv

test "later holes add a second asteroid and then a third" {
  counts = List.filled_by(9, index => round_at(42, index + 1).asteroids.size)
  expect counts == [1, 1, 2, 2, 2, 2, 3, 3, 3]
}

test "a course is the same each time, and differs from hole to hole and from other courses" {
  expect round_at(7, 3) == round_at(7, 3)
  expect round_at(7, 3).asteroids != round_at(7, 4).asteroids
  expect round_at(7, 3).asteroids != round_at(8, 3).asteroids
}

// This looks only at the dots that a player sees, and shares nothing with the rule in round.stet.
// It asks whether the ball bows away from a straight line by twice its own width, near the rock.
fn bows_near(rock: Mass, points: [Vector]) -> Bool {
  for middle in 50..points.size - 30 {
    (from, to) = (points[middle - 50], points[min(middle + 50, points.size - 1)])
    bow = (to - from).cross(points[middle] - from).abs() / from.distance_to(to)
    if bow >= 14.0 and points[middle].distance_to(rock.center()) < 260.0 { return true }
  }

  false
}

// README.md's rule, worked out with none of the geometry in round.stet or vector.stet.
fn bends_as_promised(rock: Mass, asteroids: [Mass], shot: Shot) -> Bool {
  others = asteroids.filter(other => other != rock)
  (real, without) = (fly(shot, asteroids).points, fly(shot, others).points)
  swerves = List.filled_by(max(real.size - 81, 0), at => at + 40).any(tick => {
    to_rock = rock.center() - real[tick]
    side = (to_rock.y.atan2(to_rock.x) - bearing(real, tick)).sin().sign()
    turn = (bearing(real, tick + 40) - bearing(real, tick - 40)).to_degrees()
    to_rock.x.hypot(to_rock.y) <= 200.0
      and pull_of([rock], real[tick]) > pull_of(others, real[tick])
      and side * ((turn + 180.0).floor_mod(360.0) - 180.0) >= 15.0
  })

  swerves and List.filled_by(min(real.size, without.size) - 1, tick => tick).any(tick => {
    (gap, angle) = (real[tick] - without[tick], bearing(without, tick))
    (gap.y * angle.cos() - gap.x * angle.sin()).abs() >= 40.0
  })
}

fn bearing(points: [Vector], tick: Int) -> F64 {
  (points[tick + 1].y - points[tick].y).atan2(points[tick + 1].x - points[tick].x)
}

fn pull_of(masses: [Mass], point: Vector) -> F64 {
  pull = flight.pull_at(point, masses)
  pull.x.hypot(pull.y)
}

// Whether some ball plainly curves near each asteroid, one bends as promised, and no ball hits one.
fn looks_fair(course: CourseNumber, hole: Hole) -> Bool {
  laid_out = round_at(course, hole)
  flights = laid_out.shots.map(shot => fly(shot, laid_out.asteroids))
  flights.size == shot_count(hole) and laid_out.asteroids.all(rock => {
    flights.any(path => bows_near(rock, path.points))
      and laid_out.shots.any(shot => bends_as_promised(rock, laid_out.asteroids, shot))
      and flights.all(path => path.points.all(at => at.distance_to(rock.center()) > rock.radius()))
  })
}

// slow/every_course.sh asks this of every hole of every course.
test "a hole looks fair" (course: CourseNumber, hole: Hole) { expect looks_fair(course, hole) }

test "every hole of the first forty courses looks fair" {
  for course in 1..=40 {
    for hole in 1..=9 { expect looks_fair(course, hole) }
  }
}

test "a distant asteroid isn't credited with a nearer one's bend, as on these holes it once was" {
  expect looks_fair(132, 7) and looks_fair(960, 4) and looks_fair(1143, 3)
}

// Sums up the rocks, the shots and where each ball ends, for one of the 99 batches of 101 courses.
fn fingerprint(batch: Int) -> u32 {
  var summary = ""
  for course in 101 * batch + 1..=101 * batch + 101 {
    for hole in 1..=9 {
      laid_out = round_at(course, hole)
      for rock in laid_out.asteroids { summary.add("{rock.x} {rock.y} {rock.weight}, ") }
      for shot in laid_out.shots {
        end = fly(shot, laid_out.asteroids).at(9999)
        numbers = [F64(shot.tee), shot.velocity.x, shot.velocity.y, end.x, end.y]
        summary.add(numbers.map(number => number.to_fixed(1)).join(" ") + "; ")
      }
    }
  }

  fnv.hash_32(summary.bytes)
}

// These are the courses that saved games and shared links refer to. If one no longer matches, a
// course number has changed its meaning, so mend the code and not this list.
const published: List<u32> = [
  0x29b6736a, 0xc0fe7041, 0x16e5a752, 0xe4d1b131, 0x1a2e4673, 0x1964cdfa, 0xe5a8f3d7, 0x5141f0a4,
  0x5990e6e4, 0x092e538f, 0xd041c2ae, 0x45e10552, 0x6ff61b8e, 0x44e40427, 0x7cc1a652, 0x76e89484,
  0x42bca249, 0x6623e8ac, 0xf1d7a5ee, 0xb3b5600f, 0x7a294fc6, 0x62e62e60, 0x80621f49, 0x0140f039,
  0x03f3f783, 0x5a23f19c, 0x2a1fcf6a, 0xf125db60, 0x5db6a9b4, 0x4d49f606, 0xddceba97, 0xcc7a3431,
  0x8a630589, 0xe436da49, 0x42aad561, 0x12af4f95, 0x43895b90, 0xfb94bc61, 0x51b82754, 0x5ddc43e6,
  0x128a394e, 0x4b203797, 0xf30b839c, 0x175840f7, 0x14d8d794, 0x308e9ac1, 0x16c422e3, 0xab6a9ace,
  0x78183b76, 0x64e3aa69, 0xd16e9ee4, 0xda827ea0, 0x011ce90e, 0x274a2747, 0x7bf22a79, 0x243f8aff,
  0x77505704, 0xc2134747, 0x8556b915, 0x8d0f40ef, 0x196b9a58, 0x9e8033ab, 0x46c75472, 0xa774ab22,
  0xdd419da4, 0x7d242f78, 0xc2898ee4, 0xf58259c0, 0xc7bb30a3, 0xb404034a, 0x6867512b, 0xfde88501,
  0x98b38c55, 0x9497b575, 0x77204377, 0x8a13c1b3, 0xcc038d19, 0x65729e4a, 0x9bd7db36, 0x85898eae,
  0xd6a9bcb5, 0xaa0f6fab, 0xf627b4e1, 0x815c9b75, 0x4ea442bf, 0x4c30528f, 0x6a3f17da, 0x852eda52,
  0x8d9bd98f, 0x71421e89, 0x1dead43a, 0xfe8009d7, 0xe3a4a019, 0xa4da908c, 0x916805ab, 0x4aaf8c46,
  0xff0b229e, 0x111b71c4, 0x745553a7,
]

// slow/every_course.sh asks this of every batch.
fn is_as_published(batch: Int) -> Bool { fingerprint(batch) == published[batch] }

test "a course number means what it always has" {
  set_time_limit(120s)
  expect is_as_published(each(0, 49, 98))
}
