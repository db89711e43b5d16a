import random
import test_tabs { BrowserTab, css, wait }
import ../helpers/games {
  after_a_volley, asteroid_x, asteroid_y, exact_game, first_asteroid, guessed, marked,
}
import ../helpers/pixels { canvas, pixel_of }
import ../helpers/presses { slide, touch }
import ../helpers/tabs {
  marker_cards, on_a_phone, ring_line, saved_game, selected_letter, shown_aim, whole_volley,
}
import ../rules/game { Game }
import ../rules/grip
import ../rules/range { Mass }
import ../rules/vector { Vector }

with test_tabs

// Spreads two fingers from 25 pixels to each side of the first hole's asteroid to 80.
fn pinch(tab: BrowserTab, lifted: [Int]) {
  at = pixel_of(tab, first_asteroid.center())
  tab.finger_down(canvas(), at.x - 25.0, at.y, finger: 1)
  tab.finger_down(canvas(), at.x + 25.0, at.y, finger: 2)
  tab.finger_move(canvas(), at.x - 80.0, at.y, finger: 1)
  tab.finger_move(canvas(), at.x + 80.0, at.y, finger: 2)
  for finger in lifted { tab.finger_up(finger: finger) }
}

test "a pinch leaves the marker where it was, and the next drag moves it" {
  set_time_limit(120s)
  tab = on_a_phone(exact_game())
  for lifted in [[1, 2], [2, 1]] {
    pinch(tab, lifted)
    expect saved_game(tab) == exact_game() and marker_cards(tab) == ["A 717 yd out, center 68 Mt"]
  }

  touch(tab, asteroid_x, asteroid_y)
  slide(tab, 500.0, 200.0)
  tab.finger_up()
  expect marker_cards(tab) == ["A 500 yd out, 100 left 68 Mt"]
}

test "a pinch adds no marker, and leaves an aim as it was" {
  set_time_limit(120s)
  tab = on_a_phone(after_a_volley([], []))
  pinch(tab, [1, 2])
  expect saved_game(tab) == after_a_volley([], []) and marker_cards(tab) == []
  tab.tap("Aim my own ball")
  pinch(tab, [2, 1])
  expect shown_aim(tab) == ["300 yd", "straight", "200 yd/s"]
}

test "turning the phone with a finger on the marker leaves it where it was" {
  set_time_limit(120s)
  tab = on_a_phone(exact_game())
  (at, box) = (pixel_of(tab, first_asteroid.center()), tab.bounding_box(canvas()))
  tab.finger_down(canvas(), at.x, at.y)
  tab.resize(700, 390)
  tab.finger_move(canvas(), at.x + 20.0, at.y + box.y - tab.bounding_box(canvas()).y)
  tab.finger_up()
  expect saved_game(tab) == exact_game() and marker_cards(tab) == ["A 717 yd out, center 68 Mt"]
}

// The seventh hole after a volley, with this many of its three markers out.
fn partly_marked(marker_count: Int) -> Game {
  var playing = guessed(List.filled(6, 50), List.filled(3, (0, 0, 0)))
  for _ in marker_count..3 { playing.remove_marker(0) }
  expect playing.use_volley()
  playing
}

// The saved game, the panel's words and sliders, and which marker is selected.
fn guess_and_aim(tab: BrowserTab) -> (Game, Text, Text) {
  (saved_game(tab), tab.screen(), selected_letter(tab))
}

type Accident = finger_on_range | finger_beside_range | turn | turn_and_back

fn cause(tab: BrowserTab, accident: Accident, spot: Vector) {
  match accident {
    :finger_on_range => touch(tab, spot.x, spot.y, finger: 2)
    :finger_beside_range => tab.finger_down(css("#task"), 20.0, 5.0, finger: 2)
    :turn | :turn_and_back => tab.resize(700, 390)
  }

  if accident == :turn_and_back { tab.resize(390, 700) }
}

test "wherever a drag has got to, a second finger or a turn undoes it, and it does no more" {
  set_time_limit(240s)
  (marker_count, is_aiming) = each((2, false), (3, false), (3, true))
  playing = partly_marked(marker_count)
  tab = on_a_phone(playing)
  if is_aiming { tab.press("b") }
  before = guess_and_aim(tab)
  handle = if is_aiming { Vector { x: -38.0, y: 300.0 } } else { grip.knob(playing.markers[1]) }
  var rng = random.new(marker_count)
  for accident in Accident.all {
    spots = List.filled_by(3, _ => Vector { x: rng.float() * 900.0, y: rng.float() * 600.0 })
    (to, other) = (spots[0], spots[1])
    for from in [handle, spots[2]] {
      touch(tab, from.x, from.y)
      slide(tab, to.x, to.y)
      cause(tab, accident, other)
      slide(tab, other.x, other.y)
      tab.finger_up()

      // The gesture lasts until its last finger has lifted.
      if accident is :finger_on_range | :finger_beside_range {
        touch(tab, to.x, to.y)
        slide(tab, from.x, from.y)
        for finger in [2, 1] { tab.finger_up(finger: finger) }
      }

      tab.resize(390, 700)
      expect (accident, guess_and_aim(tab)) == (accident, before)
    }
  }
}

test "a drag outlasts the page's own changes of layout, and the browser's bar coming or going" {
  set_time_limit(120s)
  tab = on_a_phone(marked(1, [first_asteroid]))
  touch(tab, asteroid_x, asteroid_y)
  tab.press("h")
  wait(whole_volley)
  expect ring_line(tab) == "Rings that stayed on: 4 of 4"

  // This is low enough to lay the range on its side, though the screen is still upright.
  tab.resize(390, 500)
  slide(tab, 500.0, 200.0)
  tab.finger_up()
  expect saved_game(tab).markers == [Mass { x: 500, y: 200, weight: 68 }]
}
