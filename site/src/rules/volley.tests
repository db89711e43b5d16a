import ./course { CourseNumber, Hole, round_at }

test "the machine is on each tee as it hits, and no ball is left when the volley ends" (
  number: CourseNumber,
  hole: Hole,
) {
  round = round_at(number, hole)
  replays = replay.replay_all(round.shots, round.asteroids, [])
  end = duration(replays)
  for index, shot in round.shots {
    expect machine_at(round.shots, launch_time(index)) == F64(shot.tee)
    expect brightness(replays[index].real, end - launch_time(index)) == 0.0
    expect brightness(replays[index].guessed, end - launch_time(index)) == 0.0
  }

  expect machine_at(round.shots, 0.0) == 300.0 and machine_at(round.shots, end) == 300.0
}

test "a ball moves smoothly between ticks, and shows only once it's hit" {
  path = flight.fly(Shot { tee: 100, velocity: Vector { x: 240.0 } }, [])
  expect ball_at(path, 10.5) == Vector { x: 42.0, y: 100.0 }
  expect brightness(path, -0.5) == 0.0 and brightness(path, 0.0) == 1.0
}

test "each launch and each parting falls in just one frame" {
  round = round_at(42, 1)
  replays = replay.replay_all(round.shots, round.asteroids, [])
  frames = List.filled_by(700, tick => F64(tick))
  expect frames.filter(at => has_launch(replays, at - 1.0, at)) == [48.0, 96.0, 144.0, 192.0]
  expect frames.count(at => has_parting(replays, at - 1.0, at)) == 4
}
