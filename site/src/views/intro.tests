import json
import test_tabs { css, open_blank_tab, open_tab, wait }
import ../helpers/games { asteroid_x, asteroid_y }
import ../helpers/pixels { colors_at }
import ../helpers/presses { click_range }
import ../helpers/tabs { marker_cards }
import ../rules/game { Game }
import ../rules/vector { Vector }

with test_tabs

test "the first screen shows each step in turn, and starts no game until Tee off" {
  tab = open_tab("/")
  tab.set_frame_rate(1)
  for (pause, step) in [(1s, "Watch"), (5s, "Mark"), (5s, "Compare"), (10s, "Watch")] {
    wait(pause)
    expect tab.texts(css(".lessons .current b")) == [step]
  }

  click_range(tab, 300.0, 300.0)
  expect tab.stored(:local, "game") is none
  tab.click("Tee off")
  expect tab.is_visible("Find 1 dark asteroid") and tab.is_focused("Hit the balls")
}

test "with reduced motion, the first screen stands still at its last step" {
  set_time_limit(120s)
  tab = open_blank_tab()
  tab.set_reduced_motion(true)
  tab.visit("/")
  tab.set_frame_rate(5)
  wait(400ms)

  // These cross the demo's rock, and its shots' trails.
  points = List.filled_by(100, step => Vector { x: 470.0, y: 6.0 * F64(step) })
  at_first = colors_at(tab, points)
  expect at_first[48].a == 255
  for _ in 0..2 {
    expect tab.texts(css(".lessons .current b")) == ["Compare"]
    wait(5s)
    expect colors_at(tab, points) == at_first
  }
}

test "a new player who follows a link plays its course" {
  tab = open_tab("/?course=42")
  expect tab.is_visible("You're challenged to course 42")
  tab.click("Tee off")
  expect tab.stored(:local, "game") == json.encode(Game(42)) and tab.address() == "/"
}

// Until a game is saved, an untouched course 1 stands in for it.
test "course 1 starts and is saved like any other" {
  tab = open_tab("/?course=1")
  tab.click("Tee off")
  tab.reload()
  expect tab.is_visible("Hole 1 of 9") and tab.stored(:local, "game") == json.encode(Game(1))
}

test "a saved game that can't be read leads back to the first screen" {
  tab = open_blank_tab()
  tab.store(:local, "game", `{"course":42,"hole":12}`)
  tab.visit("/")
  tab.click("Tee off")
  expect tab.is_visible("Hole 1 of 9")
}

test "the game can be played when nothing can be saved" {
  tab = open_tab("/?course=42")
  tab.set_storage_full(true)
  tab.click("Tee off")
  click_range(tab, asteroid_x, asteroid_y)
  expect marker_cards(tab) == ["A 717 yd out, center 50 Mt"]
  tab.click("Lock in my guess")
  expect tab.is_visible("70 of 100 points")
}
