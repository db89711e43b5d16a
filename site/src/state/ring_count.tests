import json
import test_tabs { BrowserTab, css, open_tab, wait }
import ../helpers/games {
  after_a_volley, asteroid_x, asteroid_y, first_asteroid, game_after, guessed, marker_a,
}
import ../helpers/pixels { is_pink }
import ../helpers/presses { aim_at, point_at }
import ../helpers/tabs { longest_volley, resume, ring_line, saved_game, whole_volley }
import ../rules/aim { Aim }
import ../rules/flight { fly }
import ../rules/game { Game }
import ../rules/range { Mass }

with test_tabs

fn with_marker(take playing: Game, marker: Mass) -> BrowserTab {
  playing.put_marker(0, marker)
  tab = resume(playing)
  tab.set_frame_rate(5)
  tab
}

fn watch_volley(tab: BrowserTab) {
  tab.click("Hit the balls")
  wait(whole_volley)
}

test "the count comes when the balls have gone, costs nothing, and stays until the next hit" {
  set_time_limit(240s)
  tab = with_marker(Game(42), first_asteroid)
  for left in ["2 volleys left", "1 volley left"] {
    tab.click("Hit the balls")
    paid = saved_game(tab)
    while tab.is_disabled("Hit the balls") {
      expect ring_line(tab) == ""
      wait(200ms)
    }

    expect ring_line(tab) == "Rings that stayed on: 4 of 4"
    wait(1m)
    expect tab.is_visible("Rings that stayed on: 4 of 4") and tab.is_visible(left)
    expect saved_game(tab) == paid
  }
}

test "a ring may stray up to 10 yards, and still have stayed on" {
  set_time_limit(120s)
  (marker, count) = each((Mass { ..first_asteroid, weight: 74 }, "4 of 4"), (marker_a, "0 of 4"))
  tab = with_marker(Game(42), marker)
  watch_volley(tab)
  expect ring_line(tab) == "Rings that stayed on: {count}"
}

test "the replay agrees with the count, and neither it nor the next hole has the line" {
  set_time_limit(120s)
  tab = with_marker(Game(42), Mass { ..first_asteroid, weight: 75 })
  watch_volley(tab)
  expect ring_line(tab) == "Rings that stayed on: 2 of 4"
  tab.click("Lock in my guess")
  expect tab.texts(css(".shots button"))
    == ["1 Stays together", "2 Parts at 860 yd", "3 Parts at 882 yd", "4 Stays together"]
  for pause in [0s, whole_volley] {
    wait(pause)
    expect not tab.has_text(css("body"), "Rings that stayed on")
  }

  tab.click("Next hole")
  expect tab.is_visible("Hole 2 of 9") and ring_line(tab) == ""
}

// At 41 Mt shot 4's ball leaves the range first, and at 39 its ring does. At 44 its ring flies on
// for over a second.
test "a ring doesn't come off because it or its ball has left the range" {
  set_time_limit(120s)
  (weight, count, points, third_shot) = each(
    (41, "4 of 4", 98, "3 Stays together"),
    (39, "4 of 4", 98, "3 Stays together"),
    (44, "3 of 4", 93, "3 Parts at 654 yd"),
  )

  tab = with_marker(game_after([100]), Mass { x: 448, y: 405, weight })
  watch_volley(tab)
  expect ring_line(tab) == "Rings that stayed on: {count}"
  tab.click("Lock in my guess")
  expect tab.is_visible("{points} of 100 points")
  expect tab.texts(css(".shots button"))
    == ["1 Stays together", "2 Stays together", third_shot, "4 Stays together"]
  wait(whole_volley)
  round = course.round_at(42, 2)
  path = fly(round.shots[3], round.asteroids)
  expect not path.points[path.last_tick() - 20..].any(point => is_pink(tab, point))
}

test "rings that come off in flight part where they do so" {
  set_time_limit(120s)
  tab = with_marker(game_after([100]), Mass { x: 448, y: 405, weight: 50 })
  watch_volley(tab)
  expect ring_line(tab) == "Rings that stayed on: 0 of 4"
  tab.click("Lock in my guess")
  expect tab.texts(css(".shots button"))
    == ["1 Parts at 788 yd", "2 Parts at 697 yd", "3 Parts at 480 yd", "4 Parts at 593 yd"]
}

test "with no marker there's no line, even if one is added afterward" {
  set_time_limit(120s)
  tab = resume(Game(42))
  watch_volley(tab)
  expect tab.is_enabled("Hit the balls") and ring_line(tab) == ""
  tab.click("Add marker A")
  expect ring_line(tab) == ""
}

test "one marker is enough on a hole with two asteroids" {
  set_time_limit(120s)
  tab = with_marker(game_after([50, 50]), marker_a)
  watch_volley(tab)
  expect ring_line(tab) == "Rings that stayed on: 0 of 5"
}

test "an own ball is a volley of one, and is counted in the volleys after it" {
  set_time_limit(120s)
  tab = with_marker(Game(5942), Mass { x: 647, y: 150, weight: 49 })
  watch_volley(tab)
  expect ring_line(tab) == "Rings that stayed on: 4 of 4"
  tab.press("b")
  expect ring_line(tab) == ""
  tab.press("escape")
  expect ring_line(tab) == "Rings that stayed on: 4 of 4"
  aim_at(tab, Aim { tee: 150, angle: 0, speed: 150 })
  tab.click("Hit my ball")
  expect ring_line(tab) == ""
  wait(whole_volley)
  expect ring_line(tab) == "Rings that stayed on: 0 of 1"
  watch_volley(tab)
  expect ring_line(tab) == "Rings that stayed on: 4 of 5" and tab.is_visible("0 volleys left")
  tab.click("Lock in my guess")
  expect tab.is_visible("66 of 100 points")
  expect tab.count(css(".shots button"), showing: "Stays together") == 4
}

test "a pause only delays the count" {
  set_time_limit(120s)
  pause = each("Scorecard", "How to play", "hidden tab")
  tab = with_marker(Game(42), first_asteroid)
  tab.click("Hit the balls")
  wait(2s)
  if pause == "hidden tab" { tab.hide() } else { tab.click(pause) }
  wait(20s)
  expect ring_line(tab) == ""
  if pause == "hidden tab" { tab.show() } else { tab.click("Close") }
  wait(1s)
  expect ring_line(tab) == ""
  wait(whole_volley)
  expect ring_line(tab) == "Rings that stayed on: 4 of 4"
}

test "the count goes into a status that's already there, for a screen reader to announce" {
  set_time_limit(120s)
  tab = with_marker(Game(42), first_asteroid)
  status = css(".panel .rings[role=status]")
  expect tab.count(status) == 1
  watch_volley(tab)
  expect tab.texts(status) == ["Rings that stayed on: 4 of 4"]
}

test "changing the markers afterward leaves the count as it was, in this tab or another" {
  set_time_limit(120s)
  first = with_marker(Game(42), Mass { ..first_asteroid, weight: 75 })
  watch_volley(first)
  first.type("Weight of marker A", "{first_asteroid.weight}")
  wait(1s)
  expect ring_line(first) == "Rings that stayed on: 2 of 4"
  open_tab("/").click("Remove marker A")
  expect first.is_visible("Add marker A") and ring_line(first) == "Rings that stayed on: 2 of 4"
}

test "the count is for the markers that the rings have when the volley ends" {
  set_time_limit(120s)
  (change, line) = each(
    ("weigh", "Rings that stayed on: 2 of 4"),
    ("hold", "Rings that stayed on: 0 of 4"),
    ("remove", ""),
  )

  tab = with_marker(Game(42), first_asteroid)
  tab.click("Hit the balls")
  wait(5s)
  if change == "weigh" { tab.type("Weight of marker A", "75") }
  if change == "remove" { tab.click("Remove marker A") }
  if change == "hold" {
    point_at(tab, asteroid_x, asteroid_y)
    tab.pointer_down()
    point_at(tab, 450.0, 300.0)
  }

  wait(whole_volley)
  expect tab.is_enabled("Hit the balls") and ring_line(tab) == line
}

test "the line goes when another tab hits the balls or its own ball, or locks in" {
  set_time_limit(120s)
  keys: List<Text> = each(["h"], ["b", "h"], ["l"])
  (first, second) = (with_marker(Game(42), first_asteroid), open_tab("/"))
  second.set_frame_rate(5)
  watch_volley(first)
  for key in keys {
    expect ring_line(first) == "Rings that stayed on: 4 of 4"
    second.press(key)
  }

  for pause in [0s, whole_volley] {
    wait(pause)
    expect not first.has_text(css("body"), "Rings that stayed on")
  }
}

test "the line goes when another tab changes the hole or the course, and doesn't come back" {
  set_time_limit(120s)
  var next_hole = game_after([100])
  expect next_hole.use_volley()
  other = each(next_hole, after_a_volley([first_asteroid], [], on_course: 43))
  tab = with_marker(Game(42), first_asteroid)
  watch_volley(tab)
  expect ring_line(tab) == "Rings that stayed on: 4 of 4"
  for playing in [other, saved_game(tab)] {
    tab.store(:local, "game", json.encode(playing))
    expect tab.is_visible("2 volleys left") and ring_line(tab) == ""
  }
}

test "when two tabs' volleys overlap, each counts just the balls that it hit" {
  set_time_limit(120s)
  (first, second) = (with_marker(Game(42), first_asteroid), open_tab("/"))
  second.set_frame_rate(5)
  first.click("Hit the balls")
  for key in ["b", "h"] { second.press(key) }
  wait(whole_volley)
  expect ring_line(first) == "Rings that stayed on: 4 of 4"
  expect ring_line(second) == "Rings that stayed on: 1 of 1"
}

test "there's no count for a volley that's cut short, or for a replay" {
  set_time_limit(120s)
  playing = after_a_volley([first_asteroid], [])
  moved_on = guessed([100], [(0, 0, 0)])
  lost_ball = after_a_volley([first_asteroid], [Aim { tee: 50, angle: 0, speed: 300 }])

  // In the last two, another tab's save has overwritten this one's.
  (keys, other) = each(("h", moved_on), ("l", moved_on), ("b h", lost_ball), ("l", playing))
  tab = resume(playing)
  tab.set_frame_rate(5)
  for key in keys.split(' ') { tab.press(key) }
  tab.store(:local, "game", json.encode(other))
  wait(whole_volley)
  expect tab.is_enabled("Hit the balls") and ring_line(tab) == ""
}

test "the largest volley has nine rings" {
  set_time_limit(120s)
  var playing = guessed(List.filled(6, 50), [(0, 0, 0), (0, 0, 0), (0, 0, 0)])
  expect playing.use_volley()
  for _ in 0..3 {
    expect playing.hit_own(Aim { tee: 300, angle: 0, speed: 120 }, 42, 7)
  }

  tab = resume(playing)
  tab.click("Hit the balls")
  wait(longest_volley)
  expect ring_line(tab) == "Rings that stayed on: 9 of 9"
}
