// What's painted, and heard, while an own ball is aimed and while it flies.
import test_tabs { BrowserTab, css, wait }
import ../helpers/fakes { Listener }
import ../helpers/games { after_a_volley, first_asteroid, hunch, marker_a }
import ../helpers/pixels { color_on_range, colors_at, has_ring, is_blue, is_violet }
import ../helpers/presses { aim_at }
import ../helpers/tabs { resume, whole_volley }
import ../rules/course
import ../state/speaker { Note, Speaker }

with test_tabs, Speaker = Listener {}

// The guide is dashed, so this looks along a few ticks of it.
fn has_guide(tab: BrowserTab, path: Flight, tick: Int) -> Bool {
  path.points[tick - 4..=tick].any(point => is_blue(tab, point))
}

fn has_machine(tab: BrowserTab, tee: Int) -> Bool {
  color_on_range(tab, Vector { x: -38.0, y: F64(tee) + 24.0 }).a == 255
    and color_on_range(tab, Vector { x: -54.0, y: F64(tee) + 12.0 }).r > 200
}

// Where either course's asteroid, or the real flight that it would give this ball, could show.
fn telltale_points(ball: Aim) -> List<Vector> {
  var points = List<Vector>()
  for number in [42, 5942] {
    asteroids = course.round_at(number, 1).asteroids
    path = fly(ball.shot(), asteroids)
    for tick in 0..path.last_tick() by 7 { points.push(path.at(tick)) }
    for yards in 0..60 by 10 {
      points.push(asteroids[0].center() + Vector { y: F64(yards) })
    }
  }

  points
}

test "the guide is the markers' whole flight, the same on any course, and goes with a cancel" {
  set_time_limit(120s)
  (markers, ball): (List<Mass>, Aim) =
    each(([], Aim { tee: 300, angle: 0, speed: 120 }), ([marker_a], hunch))
  path = fly(ball.shot(), markers)
  ticks = [12, 70, path.last_tick() - 30, path.last_tick()]
  looks = [42, 5942].map(number => {
    tab = resume(after_a_volley(markers, [], on_course: number))
    aim_at(tab, ball)
    expect ticks.all(tick => has_guide(tab, path, tick)) and has_machine(tab, ball.tee)
    expect not path.points[10..20].all(point => is_blue(tab, point))
    for x in 843..860 by 2 { expect not is_blue(tab, Vector { x: F64(x), y: 300.0 }) }
    look = (colors_at(tab, telltale_points(ball)), tab.screen())
    tab.click("Cancel")
    wait(200ms)
    expect not ticks.any(tick => has_guide(tab, path, tick)) and has_machine(tab, 300)
    expect tab.is_visible("2 volleys left") and Speaker.play.calls.is_empty()
    tab.close()
    look
  })

  expect looks[0] == looks[1]
}

test "one slow ball exposes a guess that the machine's shots don't" {
  set_time_limit(120s)
  (marker, ball) = (Mass { x: 647, y: 150, weight: 49 }, Aim { tee: 150, angle: 0, speed: 150 })
  (real, ring_path) =
    (fly(ball.shot(), course.round_at(5942, 1).asteroids), fly(ball.shot(), [marker]))
  tab = resume(after_a_volley([marker], [], on_course: 5942))
  aim_at(tab, ball)
  expect has_guide(tab, ring_path, 100) and has_guide(tab, ring_path, ring_path.last_tick())
  tab.click("Hit my ball")
  wait(200ms)
  expect not has_guide(tab, ring_path, 100) and has_machine(tab, 150)
  expect tab.is_visible("1 volley left")
  wait(5300ms)
  expect is_violet(tab, real.at(282)) and has_ring(tab, ring_path.at(282))
  expect real.at(282).distance_to(ring_path.at(282)) > 20.0
  tab.click("Lock in my guess")
  expect tab.is_visible("66 of 100 points")
  expect tab.texts(css(".shots button"))
    == List.filled_by(4, index => "{index + 1} Stays together") + ["5 Yours Parts at 613 yd"]
}

test "an own ball passes through an asteroid without a sign, and is hidden while it's paused" {
  set_time_limit(120s)
  path = fly(aim.first_aim.shot(), [first_asteroid])
  tab = resume(after_a_volley([first_asteroid], []))
  around = List.filled_by(24, at => {
    first_asteroid.center() + Vector { x: F64(at).cos(), y: F64(at).sin() } * F64(3 * at)
  })

  points = around + path.points[110..130]
  at_rest = colors_at(tab, points)
  aim_at(tab, aim.first_aim)
  tab.click("Hit my ball")
  wait(2800ms)
  expect is_violet(tab, path.at(120))
  tab.click("Scorecard")
  wait(5s)
  expect colors_at(tab, points) == at_rest
  tab.click("Close")
  for tick in 126..path.last_tick() by 6 {
    wait(100ms)
    expect is_violet(tab, path.at(tick)) and has_ring(tab, path.at(tick))

    // A ball's glow reaches 30 yards.
    for index, color in colors_at(tab, around) {
      expect color == at_rest[index] or path.at(tick).distance_to(around[index]) <= 33.0
    }
  }

  wait(whole_volley)
  expect Speaker.wake.calls.size == 1
  expect Speaker.play.calls.map(call => call.args.note.pitch) == [1500.0, 190.0]
  tab.click("Lock in my guess")
  expect tab.is_visible("100 of 100 points")
  expect tab.count(css(".shots button"), showing: "Stays together") == 5
}
