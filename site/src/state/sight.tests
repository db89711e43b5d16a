import test_tabs { BrowserTab, TestColor, wait }
import ../helpers/games { first_hole, guessed, marked, marker_a, seventh_hole }
import ../helpers/pixels { color_on_range, colors_at, has_ring, is_blue, is_gold, is_pink }
import ../helpers/tabs { resume, whole_volley }
import ../rules/flight { fly }
import ../rules/game { Game }
import ../rules/range { Mass }
import ../rules/vector { Vector }
import ../rules/volley

with test_tabs

// These are well away from the asteroids of course 42's first, third and seventh holes.
const distant_markers: List<Mass> = [
  Mass { x: 100, y: 540, weight: 30 },
  Mass { x: 110, y: 60, weight: 60 },
  Mass { x: 830, y: 540, weight: 90 },
]

// The points at which a trail, or a hint of a rock, would show on the seventh hole.
fn telltale_points(markers: [Mass]) -> List<Vector> {
  var points = List<Vector>()
  for shot in seventh_hole.shots {
    for masses in [seventh_hole.asteroids[..], markers] {
      path = fly(shot, masses)
      for tick in 20..path.last_tick() by 16 { points.push(path.at(tick)) }
    }
  }

  for rock in seventh_hole.asteroids {
    for yards in 0..60 by 10 {
      points.push(rock.center() + Vector { x: F64(yards), y: 4.0 })
    }
  }

  points
}

// How another course's seventh hole looks with these markers, which is what giving nothing away is.
fn innocent_look(markers: [Mass], points: [Vector]) -> (List<TestColor>, Text) {
  tab = resume(marked(7, markers, on_course: 43))
  look = (colors_at(tab, points), tab.screen())
  tab.close()
  look
}

test "before and after a volley, the dark range looks the same whatever is hidden on it" {
  set_time_limit(120s)
  markers = distant_markers[..each(0, 3)]
  points = telltale_points(markers)
  (colors, words) = innocent_look(markers, points)
  tab = resume(marked(7, markers))
  expect colors_at(tab, points) == colors and tab.screen() == words
  tab.click("Hit the balls")
  wait(whole_volley)
  expect colors_at(tab, points) == colors
}

test "during a volley every ball is seen where it is, and nothing where it has been" {
  set_time_limit(120s)

  // A true guess keeps each ring on its ball.
  markers = seventh_hole.asteroids[..each(0, 3)]
  points = telltale_points(markers)
  (colors, _) = innocent_look(markers, points)
  paths = seventh_hole.shots.map(shot => fly(shot, seventh_hole.asteroids))
  tab = resume(marked(7, markers))
  tab.set_frame_rate(30)
  tab.click("Hit the balls")
  for second in 2..=8 by 2 {
    wait(2s)

    // A ball is hit every 48 ticks, and the picture may be a frame or two behind.
    var balls = List<Vector>()
    for index, path in paths {
      age = second * 60 - (index + 1) * 48
      lately = List.filled_by(8, behind => path.at(age - behind))
      if 0 <= age < path.last_tick() + 28 { balls.extend(lately) }
      if 8 <= age < path.last_tick() { expect lately.any(point => is_gold(tab, point)) }
    }

    // A ball's glow reaches 30 yards.
    for index, color in colors_at(tab, points) {
      expect color == colors[index] or balls.any(ball => ball.distance_to(points[index]) <= 33.0)
    }
  }
}

// Each ball that's in the air at this tick of a volley on the first hole, and its ring's center.
fn in_the_air(tick: Int) -> List<(Vector, Vector)> {
  var found = List<(Vector, Vector)>()
  for index, shot in first_hole.shots {
    (real, ring_path) = (fly(shot, first_hole.asteroids), fly(shot, [marker_a]))
    age = tick - (index + 1) * 48
    if 0 <= age <= min(real.last_tick(), ring_path.last_tick()) {
      found.push((real.at(age), ring_path.at(age)))
    }
  }

  found
}

fn shows_volley_at(tab: BrowserTab, tick: Int) -> Bool {
  flying = in_the_air(tick)
  not flying.is_empty() and flying.all(((ball, ring)) => is_gold(tab, ball) and has_ring(tab, ring))
}

test "behind the scorecard or the help a volley can't be seen, and then it goes on" {
  set_time_limit(120s)
  tab = resume(Game(42))
  tab.click("Add marker A")
  wait(200ms)

  // These are on the balls, the rings and the lines between them, four seconds into the volley.
  points = in_the_air(240).flat_map(((ball, ring)) => {
    List.filled_by(5, step => ball.toward(ring, F64(step) / 4.0))
  })

  at_rest = colors_at(tab, points)
  tab.click("Hit the balls")
  wait(4s)
  expect shows_volley_at(tab, 240) and colors_at(tab, points) != at_rest
  presses: List<Text> =
    each(["Scorecard"], ["How to play"], ["?"], ["Scorecard", "New course", "Keep playing"])

  for pressed in presses {
    if pressed == "?" { tab.press(pressed) } else { tab.click(pressed) }
    for pause in [200ms, 20s] {
      wait(pause)
      expect colors_at(tab, points) == at_rest
      expect is_blue(tab, marker_a.center() + Vector { y: marker_a.radius() })
    }
  }

  tab.click("Close")
  wait(100ms)
  expect shows_volley_at(tab, 246)
  wait(900ms)
  expect shows_volley_at(tab, 300)
  wait(whole_volley)
  expect tab.is_enabled("Hit the balls") and tab.is_visible("2 volleys left")
}

test "whenever a volley is paused, the dark range looks the same whatever is hidden on it" {
  set_time_limit(240s)
  (markers, button) =
    each((distant_markers[..0], "Scorecard"), (distant_markers[..3], "How to play"))

  // The machine's flash lights the ground in front of each tee.
  flashes = seventh_hole.shots.map(shot => shot.start() + Vector { x: 12.0 })
  points = telltale_points(markers) + flashes
  (colors, _) = innocent_look(markers, points)
  tab = resume(marked(7, markers))
  tab.click("Hit the balls")

  // The first pause comes just after a ball is hit, and the rest go on to the volley's end.
  for _ in 0..10 {
    wait(900ms)
    tab.click(button)
    wait(600ms)
    expect colors_at(tab, points) == colors
    tab.click("Close")
  }
}

test "no kind of pause costs any of a volley" {
  set_time_limit(120s)
  tab = resume(marked(1, [marker_a]))
  tab.click("Hit the balls")
  wait(1s)
  for index, pause in ["Scorecard", "How to play", "hidden tab"] {
    if pause == "hidden tab" { tab.hide() } else { tab.click(pause) }
    wait(5s)
    if pause == "hidden tab" { tab.show() } else { tab.click("Close") }
    wait(1s)
    expect (pause, shows_volley_at(tab, (index + 2) * 60)) == (pause, true)
  }
}

test "a paused replay stays in view behind the scorecard" {
  set_time_limit(120s)
  tab = resume(marked(1, [marker_a]))
  tab.click("Lock in my guess")
  wait(4s)
  tab.click("Pause the replay")
  tab.click("Scorecard")
  wait(1s)
  expect shows_volley_at(tab, 240)
  expect color_on_range(tab, first_hole.asteroids[0].center()).a == 255
  expect is_gold(tab, fly(first_hole.shots[0], first_hole.asteroids).at(170))
}

test "every marker is drawn in the dark, and the lights show every rock at its own size" {
  set_time_limit(120s)
  hole = each(1, 3, 7)
  asteroids = course.round_at(42, hole).asteroids
  markers = distant_markers[..asteroids.size]
  rims = markers.map(marker => marker.center() + Vector { y: marker.radius() })
  tab = resume(marked(hole, markers))
  expect rims.all(rim => is_blue(tab, rim))
  tab.click("Lock in my guess")

  // At the start of the replay, no trail is in the way.
  tab.type("Replay position", "0")
  wait(1500ms)
  expect rims.all(rim => is_blue(tab, rim))
  for rock in asteroids {
    for side in [-1.0, 1.0] {
      outward = Vector { x: side * 4.2 * F64(rock.weight).sqrt() }
      expect color_on_range(tab, rock.center() + outward * 0.75).a == 255
      expect color_on_range(tab, rock.center() + outward * 1.2).a < 255
    }
  }
}

test "the replay of three asteroids has every shot's trails and parting, and every pair's line" {
  set_time_limit(120s)
  var playing = guessed(List.filled(6, 50), List.filled(3, (-90, 0, 0)))
  expect playing.lock_in()
  tab = resume(playing)
  for index, shot in seventh_hole.shots {
    (real, ring_path) = (fly(shot, seventh_hole.asteroids), fly(shot, playing.markers))
    var tick = 0
    while real.at(tick).distance_to(ring_path.at(tick)) <= 10.0 { tick += 1 }
    tab.click("{index + 1} Parts at {real.at(tick).x.to_fixed(0)} yd")
    wait(200ms)
    expect is_pink(tab, real.at(tick)) and is_gold(tab, real.at(real.last_tick() - 4))
    expect ring_path.points[ring_path.last_tick() - 8..].any(point => is_blue(tab, point))
  }

  tab.type("Replay position", "0")
  wait(200ms)
  for rock in seventh_hole.asteroids {
    between = List.filled_by(8, step => rock.center() - Vector { x: F64(42 + step) })
    expect colors_at(tab, between).any(color => color.a > 100 and min(color.r, color.b) > 200)
  }
}

test "in the replay, each shot's ring is where the markers have pulled it to" {
  set_time_limit(120s)

  // A guess this bad keeps the rings out of the balls' glow, which would tint them.
  var playing = marked(7, distant_markers)
  expect playing.lock_in()
  end = volley.duration(replay_all(seventh_hole.shots, seventh_hole.asteroids, playing.markers))
  tab = resume(playing)
  for index, shot in seventh_hole.shots {
    ring_path = fly(shot, playing.markers)
    percent = (F64((index + 1) * 48 + ring_path.last_tick() * 3 / 4) / end * 100.0).round()
    tab.type("Replay position", percent.to_fixed(0))
    wait(200ms)

    // A ring's front is about 10 yards ahead of its center, where there's no trail yet.
    age = end * percent / 100.0 - F64((index + 1) * 48)
    (center, next) = (volley.ball_at(ring_path, age), volley.ball_at(ring_path, age + 1.0))
    ahead = [9.0, 10.0, 11.0].map(yards => center.toward(next, yards / center.distance_to(next)))
    expect ahead.any(point => is_blue(tab, point))
  }
}
