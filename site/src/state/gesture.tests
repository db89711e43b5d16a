import test_tabs { BrowserTab, wait }
import ../helpers {
  after_a_volley, canvas, exact_game, marker_cards, on_a_phone, pixel_of, saved_game, shown_aim,
  slide, touch,
}
import ../rules/game { Game }
import ../rules/vector { Vector }

with test_tabs

// Spreads two fingers from 25 pixels to each side of the first hole's asteroid to 80.
fn pinch(tab: BrowserTab, lifted: [Int]) {
  at = pixel_of(tab, Vector { x: 717.0, y: 300.0 })
  tab.finger_down(canvas(), at.x - 25.0, at.y, finger: 1)
  tab.finger_down(canvas(), at.x + 25.0, at.y, finger: 2)
  tab.finger_move(canvas(), at.x - 80.0, at.y, finger: 1)
  tab.finger_move(canvas(), at.x + 80.0, at.y, finger: 2)
  for finger in lifted { tab.finger_up(finger: finger) }
}

test "a pinch leaves the marker where it was, and the next drag moves it" {
  set_time_limit(120s)
  tab = on_a_phone(exact_game())
  for lifted in [[1, 2], [2, 1]] {
    pinch(tab, lifted)
    expect saved_game(tab) == exact_game() and marker_cards(tab) == ["A 717 yd out, center 68 Mt"]
  }

  touch(tab, 717.0, 300.0)
  slide(tab, 500.0, 200.0)
  tab.finger_up()
  expect marker_cards(tab) == ["A 500 yd out, 100 left 68 Mt"]
}

test "a pinch adds no marker, and leaves an aim as it was" {
  set_time_limit(120s)
  tab = on_a_phone(after_a_volley([], []))
  pinch(tab, [1, 2])
  expect saved_game(tab) == after_a_volley([], []) and marker_cards(tab) == []
  tab.tap("Aim my own ball")
  pinch(tab, [2, 1])
  expect shown_aim(tab) == ["300 yd", "straight", "200 yd/s"]
}

test "turning the phone with a finger on the marker leaves it where it was" {
  set_time_limit(120s)
  tab = on_a_phone(exact_game())
  (at, box) = (pixel_of(tab, Vector { x: 717.0, y: 300.0 }), tab.bounding_box(canvas()))
  tab.finger_down(canvas(), at.x, at.y)
  tab.resize(700, 390)
  tab.finger_move(canvas(), at.x + 20.0, at.y + box.y - tab.bounding_box(canvas()).y)
  tab.finger_up()
  expect saved_game(tab) == exact_game() and marker_cards(tab) == ["A 717 yd out, center 68 Mt"]
}
