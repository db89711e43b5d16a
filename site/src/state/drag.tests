import json
import test_tabs { css, open_tab }
import ../helpers/games {
  after_a_volley, asteroid_x, asteroid_y, game_after, guessed, marked, marker_a,
}
import ../helpers/presses { point_at, slide, touch }
import ../helpers/tabs { marker_cards, on_a_phone, resume, saved_game, selected_letter, shown_aim }
import ../rules/game { Game }
import ../rules/range { Mass }

with test_tabs

test "Escape cancels a drag" {
  tab = resume(Game(42))
  tab.press("a")
  point_at(tab, 450.0, 300.0)
  tab.pointer_down()
  point_at(tab, 700.0, 100.0)
  tab.press("escape")
  tab.pointer_up()
  expect marker_cards(tab) == ["A 450 yd out, center 50 Mt"]
}

test "an interrupted touch puts the marker back" {
  tab = resume(game_after([50, 50]))
  tab.click("Add marker A")
  touch(tab, 450.0, 300.0)
  slide(tab, 600.0, 300.0)
  expect marker_cards(tab) == ["A 600 yd out, center 50 Mt"]
  tab.cancel_touch()
  expect marker_cards(tab) == ["A 450 yd out, center 50 Mt"]
}

test "a finger aims too, and an interrupted touch puts the aim back" {
  set_time_limit(120s)
  tab = resume(after_a_volley([], []))
  tab.press("b")
  touch(tab, -38.0, 300.0)
  slide(tab, -38.0, 400.0)
  tab.finger_up()
  touch(tab, 500.0, 400.0)
  slide(tab, 500.0, 300.0)
  expect shown_aim(tab) == ["400 yd", "11° left", "200 yd/s"]
  tab.cancel_touch()
  expect shown_aim(tab) == ["400 yd", "straight", "200 yd/s"]
}

test "a drag ends when aiming starts or stops" {
  set_time_limit(120s)
  tab = resume(after_a_volley([marker_a], []))
  point_at(tab, 450.0, 300.0)
  tab.pointer_down()
  point_at(tab, 600.0, 300.0)
  tab.press("b")
  point_at(tab, 500.0, 100.0)
  tab.pointer_up()
  expect shown_aim(tab)[1] == "straight"
  point_at(tab, 500.0, 400.0)
  tab.pointer_down()
  tab.press("escape")
  point_at(tab, 500.0, 100.0)
  tab.pointer_up()
  expect marker_cards(tab) == ["A 600 yd out, center 50 Mt"]
  tab.press("b")
  expect shown_aim(tab)[1] == "11° right"
}

test "locking in during a drag scores the marker where it's seen" {
  tab = resume(Game(42))
  tab.press("a")
  point_at(tab, 450.0, 300.0)
  tab.pointer_down()
  point_at(tab, asteroid_x, asteroid_y)
  tab.press("l")
  point_at(tab, 100.0, 100.0)
  tab.pointer_up()
  expect tab.texts(css(".pairs li")) == ["A Dead center 70 points Guessed 50, was 68 Mt"]
}

test "a drag is dropped if another tab changes the markers" {
  tab = resume(Game(42))
  point_at(tab, 100.0, 100.0)
  tab.pointer_down()
  other = marked(1, [Mass { x: 800, y: 300, weight: 20 }])
  tab.store(:local, "game", json.encode(other))
  tab.pointer_up()
  expect marker_cards(tab) == ["A 800 yd out, center 20 Mt"]
}

test "a drag in one tab doesn't change a guess that another locks in meanwhile" {
  first = resume(guessed([], [(0, 0, 0)]))
  point_at(first, asteroid_x, asteroid_y)
  first.pointer_down()
  point_at(first, 200.0, 100.0)
  open_tab("/").click("Lock in my guess")
  first.pointer_up()
  expect first.texts(css(".pairs li")) == ["A Dead center 100 points Guessed 68, was 68 Mt"]
  expect first.count(css(".shots button"), showing: "Stays together") == 4
}

fn two_markers() -> Game {
  marked(3, [Mass { x: 300, y: 100, weight: 50 }, Mass { x: 700, y: 300, weight: 50 }])
}

const two_cards: List<Text> = ["A 300 yd out, 200 left 50 Mt", "B 700 yd out, center 50 Mt"]

test "Escape puts a dragged marker back, and leaves it selected" {
  tab = resume(two_markers())
  expect selected_letter(tab) == "A"
  point_at(tab, 700.0, 300.0)
  tab.pointer_down()
  point_at(tab, 500.0, 500.0)
  expect marker_cards(tab)[1] == "B 500 yd out, 200 right 50 Mt"
  tab.press("escape")
  tab.pointer_up()
  expect marker_cards(tab) == two_cards and saved_game(tab) == two_markers()
  expect selected_letter(tab) == "B"
}

test "a second finger puts back the marker and the selection, and the keys still work afterward" {
  tab = on_a_phone(two_markers())
  touch(tab, 700.0, 300.0)
  slide(tab, 500.0, 500.0)
  expect marker_cards(tab)[1] == "B 500 yd out, 200 right 50 Mt" and selected_letter(tab) == "B"
  touch(tab, 200.0, 400.0, finger: 2)
  expect marker_cards(tab) == two_cards and selected_letter(tab) == "A"
  for finger in [1, 2] { tab.finger_up(finger: finger) }
  expect saved_game(tab) == two_markers()
  tab.press_in("Hit the balls", "enter")
  expect tab.has_text(css(".advice"), "The blue rings") and tab.is_visible("3 volleys left")
}

test "a finger can't take over the mouse's drag, or end it" {
  set_time_limit(120s)
  is_aim = each(false, true)
  tab = resume(after_a_volley([marker_a], []))
  if is_aim { tab.press("b") }
  point_at(tab, 450.0, 300.0)
  tab.pointer_down()
  touch(tab, 200.0, 100.0)
  slide(tab, 300.0, 100.0)
  if each(false, true) { tab.cancel_touch() } else { tab.finger_up() }
  point_at(tab, 500.0, 400.0)
  tab.pointer_up()
  if is_aim { expect shown_aim(tab)[1] == "11° right" }
  expect saved_game(tab).markers
    == [if is_aim { marker_a } else { Mass { ..marker_a, x: 500, y: 400 } }]
}

test "a marker's drag outlasts the last volley, which would end aiming" {
  var playing = after_a_volley([marker_a], [])
  expect playing.use_volley()
  tab = resume(playing)
  point_at(tab, 450.0, 300.0)
  tab.pointer_down()
  tab.press("h")
  point_at(tab, 500.0, 400.0)
  tab.pointer_up()
  expect tab.is_visible("0 volleys left") and marker_cards(tab) == ["A 500 yd out, 100 right 50 Mt"]
}

test "the machine's drag outlasts another tab's change to the markers" {
  tab = resume(after_a_volley([], []))
  tab.press("b")
  point_at(tab, 450.0, 300.0)
  tab.pointer_down()
  tab.store(:local, "game", json.encode(after_a_volley([marker_a], [])))
  point_at(tab, 500.0, 400.0)
  tab.pointer_up()
  expect shown_aim(tab)[1] == "11° right"
}
