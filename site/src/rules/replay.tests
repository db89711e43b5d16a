import ./course { CourseNumber, Hole, round_at }
import ./vector { Vector }

const shot = Shot { tee: 300, velocity: Vector { x: 240.0 } }

test "a true guess never parts from the real flights, in whichever order it's given" (
  number: CourseNumber,
  hole: Hole,
) {
  round = round_at(number, hole)
  replays = replay_all(round.shots, round.asteroids, round.asteroids.reversed())
  expect replays.all(replay => replay.parting is none)
}

test "leaving out any one asteroid makes some shot part" (number: CourseNumber, hole: Hole) {
  round = round_at(number, hole)
  for missed in round.asteroids {
    markers = round.asteroids.filter(asteroid => asteroid != missed)
    expect replay_all(round.shots, round.asteroids, markers)
      .any(replay => replay.parting is not none)
  }
}

test "a guess on the wrong side parts before the asteroid, and a near one parts after it" {
  asteroid = Mass { x: 450, y: 420, weight: 50 }
  wrong = replay_all([shot], [asteroid], [Mass { ..asteroid, y: 180 }])[0]
  near = replay_all([shot], [asteroid], [Mass { ..asteroid, weight: 42 }])[0]
  expect 300 < (wrong.parting_yards() else 0) < 450
  expect 550 < (near.parting_yards() else 0) < 850
}

test "a replay lasts until the later of its two balls is done" {
  replay = replay_all([shot], [Mass { x: 200, y: 380, weight: 100 }], [])[0]
  expect replay.real.last_tick() < 225 and replay.last_tick() == 225
}
