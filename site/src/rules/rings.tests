import ../helpers/games { first_asteroid, first_hole, marker_a }
import ./aim { Aim }
import ./course { CourseNumber, Hole, round_at }
import ./flight { Shot, fly }
import ./replay { replay_all }

// The farthest that a ring gets from its ball, in yards, while both are flying.
fn widest_gap(shot: Shot, asteroids: [Mass], markers: [Mass]) -> F64 {
  (balls, rings) = (fly(shot, asteroids).points, fly(shot, markers).points)
  var widest = 0.0
  for tick, ball in balls {
    ring = rings.get(tick) else break
    widest = max(widest, (ball.x - ring.x).hypot(ball.y - ring.y))
  }

  widest
}

fn count_on_first_hole(markers: [Mass]) -> RingCount? {
  count_rings(replay_all(first_hole.shots, first_hole.asteroids, markers), markers)
}

test count_on_first_hole {
  [first_asteroid]                        => RingCount { stayed_on: 4, balls: 4 }
  [Mass { ..first_asteroid, weight: 74 }] => RingCount { stayed_on: 4, balls: 4 }
  [Mass { ..first_asteroid, weight: 75 }] => RingCount { stayed_on: 2, balls: 4 }
  [marker_a]                              => RingCount { stayed_on: 0, balls: 4 }
  []                                      => none
}

// A guess has to be close for some rings to stay on and others not.
type Miss = Int where -6 <= it <= 6

test "a ring stays on just when it's never more than 10 yards from its ball in flight" (
  number: CourseNumber,
  hole: Hole,
  miss: Miss,
  own_ball: Aim,
) {
  round = round_at(number, hole)
  shots = round.shots + [own_ball.shot()]
  markers = round.asteroids.map(rock => Mass { ..rock, x: rock.x + miss })
  stayed_on = shots.count(shot => widest_gap(shot, round.asteroids, markers) <= 10.0)
  expect count_rings(replay_all(shots, round.asteroids, markers), markers)
    == RingCount { stayed_on, balls: round.shots.size + 1 }
}
