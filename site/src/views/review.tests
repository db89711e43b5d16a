import json
import test_tabs { css, open_tab, wait }
import ../helpers/games { first_asteroid, first_hole, game_after, guessed, marked, marker_a }
import ../helpers/pixels { color_on_range, is_blue, is_gold, is_pink }
import ../helpers/presses { click_range }
import ../helpers/tabs { resume }
import ../rules/flight { fly }
import ../rules/game { Game }
import ../rules/vector { Vector }

with test_tabs

// The first hole, locked in with a marker that's 100 yards short and to the left.
fn missed_first_hole() -> Game {
  var missed = guessed([], [(-80, -60, 0)])
  expect missed.lock_in()
  missed
}

test "each marker is scored against its own asteroid, whatever order they were placed in" {
  tab = resume(guessed([50, 50, 50, 50, 50, 50], [(12, -5, 4), (-40, 30, -10), (0, 0, 0)]))
  tab.click("Lock in my guess")

  // These are 147/160 × 56/60, 110/160 × 50/60, and all of it.
  expect tab.texts(css(".pairs li")) == [
    "A 13 yd off 85 points Guessed 59, was 55 Mt",
    "B 50 yd off 57 points Guessed 41, was 51 Mt",
    "C Dead center 100 points Guessed 84, was 84 Mt",
  ]
  expect tab.texts(css("#verdict > *")) == ["Hole 7 of 9", "Birdie −1", "80 of 100 points"]
}

test "a guess can't be locked in while a marker is missing" {
  tab = resume(game_after([50, 50]))
  tab.click("Add marker A")
  expect tab.is_disabled("Lock in my guess")
  tab.click("Add marker B")
  expect tab.is_enabled("Lock in my guess")
}

test "an asteroid can't be seen until the guess is locked in, and the next one is dark again" {
  set_time_limit(120s)
  spot = first_asteroid.center() + Vector { x: 8.0, y: 8.0 }
  tab = resume(Game(42))
  click_range(tab, 200.0, 100.0)
  wait(200ms)
  expect color_on_range(tab, spot).a < 30
  tab.click("Lock in my guess")
  wait(1500ms)
  expect color_on_range(tab, spot).a == 255
  tab.click("Next hole")
  wait(200ms)
  expect color_on_range(tab, Vector { x: 456.0, y: 413.0 }).a < 30
  expect tab.is_visible("3 volleys left") and tab.is_enabled("Hit the balls")
}

test "a double click on Lock in doesn't skip the replay, and the markers are then fixed" {
  tab = resume(guessed([], [(0, 0, 0)]))
  tab.double_click("Lock in my guess")
  click_range(tab, 100.0, 100.0)
  tab.reload()
  expect tab.texts(css("#verdict > *")) == ["Hole 1 of 9", "Hole in one −3", "100 of 100 points"]
  expect tab.count(css(".shots button"), showing: "Stays together") == 4
}

test "the replay draws both flights of each shot, and marks and lists where they part" {
  set_time_limit(120s)
  missed = missed_first_hole()
  tab = resume(missed)
  for index, shot in first_hole.shots {
    (real, ring_path) = (fly(shot, [first_asteroid]), fly(shot, missed.markers))
    var tick = 0
    while real.at(tick).distance_to(ring_path.at(tick)) <= 10.0 { tick += 1 }
    yards = real.at(tick).x.to_fixed(0)
    tab.click("{index + 1} Parts at {yards} yd")
    wait(200ms)
    expect is_pink(tab, real.at(tick))
    expect is_gold(tab, real.at(real.last_tick() - 4))
    expect ring_path.points[ring_path.last_tick() - 8..].any(point => is_blue(tab, point))
  }
}

test "picking out a shot dims the others, until it's pressed again" {
  point = fly(first_hole.shots[0], [first_asteroid]).at(200)
  tab = resume(missed_first_hole())
  for is_bright in [false, true] {
    tab.click(css(".shots button:nth-child(2)"))
    wait(200ms)
    expect is_gold(tab, point) == is_bright
  }
}

test "a shot that was picked out on one hole isn't on the next" {
  var playing = marked(1, [marker_a])
  expect playing.lock_in()
  tab = resume(playing)
  picked = css(".shots [aria-pressed=true]")
  tab.click("2 Parts at 355 yd")
  expect tab.texts(picked) == ["2 Parts at 355 yd"]
  for key in ["n", "a", "l"] { tab.press(key) }
  expect tab.is_visible("Hole 2 of 9") and tab.is_visible("28 of 100 points")
  expect tab.count(css(".shots button")) == 4 and tab.count(picked) == 0
}

test "the replay can be wound back, played and paused" {
  set_time_limit(120s)
  point = fly(first_hole.shots[0], [first_asteroid]).at(200)
  tab = resume(missed_first_hole())
  expect is_gold(tab, point)
  tab.type("Replay position", "10")
  wait(200ms)
  expect not is_gold(tab, point)
  tab.click("Play the replay")
  wait(1s)
  tab.click("Pause the replay")
  paused_at = tab.value("Replay position")
  expect 17.0 < (paused_at.to_float() else 0.0) < 26.0
  wait(1s)
  expect tab.value("Replay position") == paused_at
}

test "no key changes a guess that has been locked in" {
  missed = missed_first_hole()
  tab = resume(missed)
  for key in ["a", "left", "up", ".", ",", "x", "h", "l"] { tab.press(key) }
  expect tab.stored(:local, "game") == json.encode(missed)
}
