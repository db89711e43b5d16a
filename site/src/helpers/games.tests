// The games that tests start from, and the things in them. Course 42 is the usual one.
import json
import ../rules/aim { Aim }
import ../rules/course { round_at }
import ../rules/game { Game }
import ../rules/range { Mass }

pub const first_hole = round_at(42, 1)
pub const seventh_hole = round_at(42, 7)

// This is spelled out, and not taken from `first_hole`, so that tests notice if the course changes.
pub const first_asteroid = Mass { x: 717, y: 300, weight: 68 }
pub const asteroid_x = F64(first_asteroid.x)
pub const asteroid_y = F64(first_asteroid.y)

// This is where Add marker A puts it, which is far from the first asteroid.
pub const marker_a = Mass { x: 450, y: 300, weight: 50 }

pub const hunch = Aim { tee: 200, angle: 5, speed: 180 }

// A game whose first holes have been played, with these scores.
pub fn game_after(card: List<Int>, on_course: Int = 42) -> Game {
  place = `"course":` + "{on_course}" + `,"hole":` + "{card.size + 1}"
  json.decode<Game>("\{{place}," + `"card":` + json.encode(card) + "}")
}

// A game on this hole, with these markers out and no volley used.
pub fn marked(hole: Int, markers: [Mass], on_course: Int = 42) -> Game {
  var playing = game_after(List.filled(hole - 1, 50), on_course: on_course)
  for index, marker in markers { playing.put_marker(index, marker) }
  playing
}

// A game whose markers are each this far from their asteroids, in reverse order.
pub fn guessed(card: List<Int>, misses: [(Int, Int, Int)]) -> Game {
  var playing = game_after(card)
  for index, rock in round_at(42, playing.hole).asteroids.reversed() {
    (along, across, megatons) = misses[index]
    playing.put_marker(index, Mass {
      x: rock.x + along,
      y: rock.y + across,
      weight: rock.weight + megatons,
    })
  }

  playing
}

// The first hole, after one volley and then these own balls.
pub fn after_a_volley(markers: [Mass], own_balls: [Aim], on_course: Int = 42) -> Game {
  var playing = marked(1, markers, on_course: on_course)
  expect playing.use_volley()
  for ball in own_balls { expect playing.hit_own(ball, on_course, 1) }
  playing
}

// The first hole with its marker just right, and no volleys left.
pub fn exact_game() -> Game {
  var playing = marked(1, [first_asteroid])
  for _ in 0..3 { expect playing.use_volley() }
  playing
}

// The ninth hole, with its markers just right.
pub fn last_hole() -> Game {
  guessed([96, 88, 70, 69, 49, 3, 85, 72], List.filled(3, (0, 0, 0)))
}

// A game just as it was saved before there were own balls.
pub const old_seventh_hole =
  `{"course":42,"hole":7,"card":[96,3,70,69,49,3],"markers":[{"x":690,"y":270,"weight":70},`
    + `{"x":540,"y":150,"weight":50},{"x":280,"y":250,"weight":60}],"volleys_used":1}`
