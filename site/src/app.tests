import test_tabs { BoundingBox, BrowserTab, css, open_blank_tab, open_tab, wait }
import ./helpers/games { first_hole, game_after, guessed, old_seventh_hole }
import ./helpers/pixels { canvas, is_gold, pixel_of }
import ./helpers/tabs {
  marker_cards, open_saved, phone, resume, ring_line, selected_letter, whole_volley,
}
import ./rules/flight { fly }
import ./rules/game { Game }
import ./rules/vector { Vector }

with test_tabs

test "the hole that README.md walks through scores 77" {
  set_time_limit(120s)
  tab = open_tab("/?course=42")
  tab.set_frame_rate(5)
  for button in ["Tee off", "Hit the balls"] { tab.click(button) }
  wait(whole_volley)
  tab.press("a")
  tab.key_down("right")
  for _ in 1..50 { tab.key_repeat("right") }
  tab.key_up("right")
  for _ in 0..10 { tab.press(".") }
  expect marker_cards(tab) == ["A 700 yd out, center 60 Mt"]
  tab.click("Hit the balls")
  wait(whole_volley)
  expect ring_line(tab) == "Rings that stayed on: 4 of 4"
  tab.click("Lock in my guess")
  expect tab.texts(css(".pairs li")) == ["A 17 yd off 77 points Guessed 60, was 68 Mt"]
  expect tab.texts(css("#verdict > *")) == ["Hole 1 of 9", "Birdie −1", "77 of 100 points"]
}

test "a ball follows its real flight, and leaves no trail" {
  set_time_limit(120s)
  point = fly(first_hole.shots[0], first_hole.asteroids).at(120)
  tab = resume(Game(42))
  tab.set_frame_rate(30)
  tab.click("Hit the balls")
  wait(2500ms)

  // The ball is hit after 0.8 seconds, and gets to the point two seconds later.
  sightings = List.filled_by(20, _ => {
    wait(33ms)
    is_gold(tab, point)
  })

  expect sightings[7..13].has(true)
  expect not sightings[..7].has(true) and not sightings[13..].has(true)
}

test "volleys go one at a time until they run out, and a reload doesn't bring them back" {
  set_time_limit(120s)
  tab = resume(Game(42))
  for left in ["2 volleys left", "1 volley left", "0 volleys left"] {
    tab.double_click("Hit the balls")
    expect tab.texts(css(".volleys p")) == [left] and tab.is_disabled("Hit the balls")
    wait(whole_volley)
  }

  tab.reload()
  expect tab.count(css(".pip.spent")) == 3 and tab.is_disabled("Hit the balls")
}

test "every screen fits a small phone" {
  set_time_limit(120s)
  tab = resume(guessed([96, 3, 70, 69, 49, 3], [(0, 0, 0), (90, 0, 0), (0, 90, 9)]))
  tab.resize(340, 640)
  for button in ["Lock in my guess", "Pause the replay", "Scorecard", "Close", "How to play"] {
    expect not tab.overflows_horizontally(css("html, dialog, td"))
    tab.click(button)
  }

  expect not tab.overflows_horizontally(css("html, dialog"))
}

// The whole range is in view on a phone, and so are these, below it and clear of one another.
fn expect_in_view(tab: BrowserTab, targets: [Text]) {
  (near, far) = (pixel_of(tab, Vector {}), pixel_of(tab, Vector { x: 900.0 }))
  expect near.y - far.y >= 340.0 and tab.bounding_box(css("h1")).y >= 0.0
  var seen = List<BoundingBox>()
  for target in [canvas()] + targets {
    box = tab.bounding_box(target)
    expect box.width > 20.0 and box.height > 10.0 and not seen.any(other => other.overlaps(box))
    expect 0.0 <= box.x <= 390.0 - box.width and 0.0 <= box.y <= 700.0 - box.height
    seen.push(box)
  }
}

test "at 390 by 700, the range and the controls for guessing or aiming need no scrolling" {
  set_time_limit(120s)
  tab = open_saved(phone(has_touch_screen: each(false, true)), old_seventh_hole)
  for letter in ["A", "B", "C"] {
    expect selected_letter(tab) == letter
    expect_in_view(tab, [
      "Hit the balls",
      "Aim my own ball",
      css(".volleys p"),
      "Weight of marker {letter}",
      "Lock in my guess",
    ])

    // The own balls that this hits mustn't push anything out of view.
    tab.press("b")
    expect_in_view(tab, [
      "Hit my ball",
      "Cancel",
      css(".volleys p"),
      "Tee",
      "Angle",
      "Speed",
      "Slower",
      "Faster",
      css(".setting:last-child p"),
    ])
    for key in ["h", "s"] { tab.press(key) }
    wait(9s)
  }

  for key in ["x", "x"] { tab.press(key) }
  expect_in_view(tab, ["Weight of marker A", "Add marker B", "Add marker C", "Lock in my guess"])
  tab.resize(320, 640)
  for key in ["b", "escape"] {
    tab.press(key)
    expect not tab.overflows_horizontally(css("html, .volleys > *, .markers li, .setting"))
  }
}

test "at 390 by 700, the count of rings is in view with the range and the controls" {
  set_time_limit(120s)
  tab = open_saved(phone(has_touch_screen: each(false, true)), old_seventh_hole)
  tab.click("Hit the balls")
  wait(whole_volley)
  expect_in_view(tab, [
    css(".rings", text: "Rings that stayed on: 1 of 6"),
    "Hit the balls",
    "Aim my own ball",
    css(".volleys p"),
    "Weight of marker A",
    "Weight of marker C",
    "Lock in my guess",
  ])
}

test "the count of rings doesn't move a slider that may be held, or resize the range" {
  set_time_limit(120s)
  (width, height) = each((1280, 800), (390, 700), (320, 640))
  tab = resume(guessed([], [(0, 0, 0)]))
  tab.resize(width, height)
  tab.click("Hit the balls")
  targets: List<Text> = [canvas(), "Weight of marker A", "Lock in my guess"]
  in_flight = targets.map(target => tab.bounding_box(target))
  wait(whole_volley)
  expect tab.is_visible("Rings that stayed on: 4 of 4")
  expect targets.map(target => tab.bounding_box(target)) == in_flight
}

test "two tabs share one hole's volleys" {
  set_time_limit(120s)
  (first, second) = (resume(Game(42)), open_tab("/"))
  first.click("Hit the balls")
  second.click("Hit the balls")
  expect first.is_visible("1 volley left") and second.is_visible("1 volley left")
}

test "nothing breaks under random presses" {
  set_time_limit(240s)
  tab = resume(game_after([50, 50]))
  tab.set_frame_rate(2)
  tab.run_random_steps(60)
}
