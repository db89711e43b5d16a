const straight = Shot { tee: 300, velocity: Vector { x: 240.0 } }

fn final_heading(flight: Flight) -> Vector {
  flight.at(flight.last_tick()) - flight.at(flight.last_tick() - 1)
}

fn turn_past(masses: [Mass]) -> F64 {
  straight.velocity.degrees_to(final_heading(fly(straight, masses)))
}

test "in empty space a ball flies straight, at a steady speed, as far as the net" {
  flight = fly(straight, [])
  expect flight.last_tick() == 225
  expect flight.at(60) == Vector { x: 240.0, y: 300.0 }
  expect flight.at(9999) == Vector { x: 900.0, y: 300.0 }
}

test "a ball turns toward a mass, and more so if it's heavier or nearer" {
  turn = turn_past([Mass { x: 450, y: 420, weight: 40 }])
  expect turn > 0.0
  expect turn_past([Mass { x: 450, y: 180, weight: 40 }]).is_near(-turn, 1e-6)
  expect turn_past([Mass { x: 450, y: 420, weight: 60 }]) > turn
  expect turn_past([Mass { x: 450, y: 380, weight: 40 }]) > turn
}

// A slight pull turns a ball by 2GM/bv² radians, times the share of that which is felt on the
// range. Here that's 2 × 21,000 × 10 / (200 × 240²) × 0.914, or 1.91°.
test "a slight bend agrees with the textbook's formula" {
  expect turn_past([Mass { x: 450, y: 500, weight: 10 }]).is_near(1.91, 0.03)
}

test "equal masses on both sides cancel out" {
  pair = [Mass { x: 450, y: 200, weight: 50 }, Mass { x: 450, y: 400, weight: 50 }]
  expect turn_past(pair) == 0.0
}

test "a ball that flies through a center comes out at the speed that it went in" {
  flight = fly(straight, [Mass { x: 450, y: 300, weight: 100 }])
  expect (final_heading(flight).length() * 60.0).is_near(240.0, 2.0)
}

test "a ball that's caught in an orbit burns out" {
  slow = Shot { tee: 300, velocity: Vector { x: 5.0, y: -100.0 } }
  expect fly(slow, [Mass { x: 130, y: 300, weight: 100 }]).last_tick() == 7 * 60
}

// This measures the pull from the dots alone, and adds up Newton's law for each mass by itself.
test "at every tick, a ball is pulled by all of the masses" (
  tee: Across,
  a: Mass,
  b: Mass,
  c: Mass,
) {
  points = fly(Shot { ..straight, tee }, [a, b, c]).points
  for tick in 1..points.size - 1 {
    var rest = (points[tick + 1] - points[tick] * 2.0 + points[tick - 1]) * 3600.0
    for mass in [a, b, c] {
      (along, across) = (F64(mass.x) - points[tick].x, F64(mass.y) - points[tick].y)
      softened = along.hypot(across).hypot(22.0)
      rest -= Vector { x: along, y: across } * (21_000.0 * F64(mass.weight) / softened.powi(3))
    }

    expect rest.x.hypot(rest.y) < 1e-6
  }
}
