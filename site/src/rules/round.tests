import ./vector { Vector }

fn shot_from(tee: range.Across) -> Shot { Shot { tee, velocity: Vector { x: 220.0 } } }

fn is_fair(asteroids: List<Mass>, tees: [range.Across]) -> Bool {
  Round.of(asteroids, tees.map(shot_from)) is not none
}

test "one shot that passes close is enough" {
  asteroid = Mass { x: 450, y: 100, weight: 30 }
  expect is_fair([asteroid], [550, 170])
  expect is_fair([asteroid], [550, 30])
  expect not is_fair([asteroid], [550, 400])
}

test "every asteroid needs a shot, whichever comes first in the list" {
  (left, right) = (Mass { x: 450, y: 100, weight: 30 }, Mass { x: 450, y: 500, weight: 30 })
  expect is_fair([left, right], [160, 440])
  expect not is_fair([left, right], [160])
  expect not is_fair([left, right], [440])
}

test "two asteroids that cancel out don't show" {
  (left, right) = (Mass { x: 450, y: 220, weight: 50 }, Mass { x: 450, y: 380, weight: 50 })
  expect is_fair([left], [300]) and is_fair([right], [300])
  expect not is_fair([left, right], [300])
}

test "a pebble doesn't get the credit for a boulder's bend" {
  asteroids = [Mass { x: 650, y: 420, weight: 100 }, Mass { x: 660, y: 500, weight: 10 }]
  expect turn_toward(asteroids[1], fly(shot_from(250), asteroids)) > visible_turn
  expect visibly_bends(asteroids, 0, shot_from(250))
  expect not visibly_bends(asteroids, 1, shot_from(250))
}

test "an asteroid that pulls less than its neighbor doesn't get the credit either" {
  asteroids = [Mass { x: 350, y: 480, weight: 30 }, Mass { x: 350, y: 400, weight: 60 }]
  real = fly(shot_from(300), asteroids)
  expect turn_toward(asteroids[0], real) > visible_turn
  expect widest_shift(real, fly(shot_from(300), asteroids[1..])) > visible_shift
  expect not visibly_bends(asteroids, 0, shot_from(300))
}

test "a turn doesn't count if the ball would have gone much the same way without it" {
  asteroids = [Mass { x: 700, y: 350, weight: 10 }, Mass { x: 700, y: 520, weight: 60 }]
  real = fly(shot_from(300), asteroids)
  expect turn_toward(asteroids[0], real) > visible_turn
  expect has_the_main_pull(asteroids[0], asteroids[1..], real)
  expect not visibly_bends(asteroids, 0, shot_from(300))
}

test "a ball that only speeds up and slows down hasn't been bent" {
  expect not is_fair([Mass { x: 450, y: 300, weight: 100 }], [300])
}

test "a bend that the net cuts short doesn't count" {
  expect not is_fair([Mass { x: 890, y: 380, weight: 80 }], [300])
}

test "a round needs shots, and from one to three asteroids" {
  asteroid = Mass { x: 450, y: 380, weight: 20 }
  expect not is_fair([asteroid], [])
  expect not is_fair([], [300])
  expect not is_fair(List.filled(4, asteroid), [250])
}
