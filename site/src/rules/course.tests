test "later holes add a second asteroid and then a third" {
  counts = List.filled_by(9, index => round_at(42, index + 1).asteroids.size)
  expect counts == [1, 1, 2, 2, 2, 2, 3, 3, 3]
}

test "a course is the same each time, and differs from hole to hole and from other courses" {
  expect round_at(7, 3) == round_at(7, 3)
  expect round_at(7, 3).asteroids != round_at(7, 4).asteroids
  expect round_at(7, 3).asteroids != round_at(8, 3).asteroids
}

// This looks only at the dots that a player sees, and shares nothing with the rule in round.stet.
// It asks whether the ball bows away from a straight line by twice its own width, near the rock.
fn bows_near(rock: Mass, points: [Vector]) -> Bool {
  for middle in 50..points.size - 30 {
    (from, to) = (points[middle - 50], points[min(middle + 50, points.size - 1)])
    bow = (to - from).cross(points[middle] - from).abs() / from.distance_to(to)
    if bow >= 14.0 and points[middle].distance_to(rock.center()) < 260.0 { return true }
  }

  false
}

// Whether some ball plainly curves near each asteroid, and no ball hits one.
fn looks_fair(course: CourseNumber, hole: Hole) -> Bool {
  laid_out = round_at(course, hole)
  flights = laid_out.shots.map(shot => fly(shot, laid_out.asteroids))
  flights.size == shot_count(hole) and laid_out.asteroids.all(rock => {
    flights.any(path => bows_near(rock, path.points))
      and flights.all(path => path.points.all(at => at.distance_to(rock.center()) > rock.radius()))
  })
}

// slow/every_course.sh asks this of every hole of every course.
test "a hole looks fair" (course: CourseNumber, hole: Hole) { expect looks_fair(course, hole) }

test "a distant asteroid isn't credited with a nearer one's bend, as on these holes it once was" {
  expect looks_fair(132, 7) and looks_fair(960, 4) and looks_fair(1143, 3)
}
