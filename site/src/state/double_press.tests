import test_tabs { BrowserTab, css, wait }
import ../helpers {
  exact_game, marker_cards, on_a_phone, resume, saved_game, shown_aim, whole_volley,
}
import ../rules/game { Game }
import ../rules/range { Mass }
import ../rules/vector { Vector }
import ./copier { Copier }

with test_tabs, Copier = WillingCopier {}

type WillingCopier {}

WillingCopier is Copier {
  fn write(self, _text: Str) -> Copier.write { :copied }
}

fn middle_of(tab: BrowserTab, target: Str) -> Vector {
  box = tab.bounding_box(target)
  Vector { x: box.x + box.width / 2.0, y: box.y + box.height / 2.0 }
}

// Presses whatever is at this pixel of the window.
fn press_at(tab: BrowserTab, at: Vector, is_finger: Bool = false) {
  front = css(if tab.count(css("dialog")) > 0 { "dialog:not(:has(~ dialog))" } else { "body" })
  box = tab.bounding_box(front)
  if is_finger {
    tab.finger_down(front, at.x - box.x, at.y - box.y)
    tab.finger_up()
  } else {
    tab.point_at(front, at.x - box.x, at.y - box.y)
    tab.pointer_down()
    tab.pointer_up()
  }
}

fn press_twice(tab: BrowserTab, at: Vector, is_finger: Bool = false, gap: Duration = 100ms) {
  wait(1s)
  press_at(tab, at, is_finger: is_finger)
  wait(gap)
  press_at(tab, at, is_finger: is_finger)
}

test "a double click on the scorecard's Close leaves the marker where it was" {
  set_time_limit(120s)
  tab = resume(exact_game())
  for gap in [100ms, 250ms, 450ms] {
    tab.click("Scorecard")
    press_twice(tab, middle_of(tab, "Close"), gap: gap)
    expect not tab.is_visible("Close") and marker_cards(tab) == ["A 717 yd out, center 68 Mt"]
  }

  tab.reload()
  tab.click("Lock in my guess")
  expect tab.is_visible("100 of 100 points")
}

test "a click that's later, or further off, is one of its own" {
  set_time_limit(120s)
  (gap, aside, moves) = each(
    (1s, 0.0, true),
    (550ms, 0.0, true),
    (0s, 200.0, true),
    (0s, 32.0, true),
    (0s, 28.0, false),
  )
  tab = resume(exact_game())
  tab.click("Scorecard")
  close = middle_of(tab, "Close")
  press_at(tab, close)
  wait(gap)
  press_at(tab, close - Vector { x: aside })
  expect (saved_game(tab) != exact_game()) == moves
}

test "a double press on either answer to a link puts no marker on the range" {
  set_time_limit(120s)
  is_finger = each(false, true)
  tab = if is_finger { on_a_phone(exact_game()) } else { resume(exact_game()) }
  for (answer, playing) in [("Keep playing", exact_game()), ("Give up this card", Game(7))] {
    tab.visit("/?course=7")
    press_twice(tab, middle_of(tab, answer), is_finger: is_finger)
    expect saved_game(tab) == playing and not tab.is_visible(answer)
  }
}

test "a double click on Add marker doesn't set its weight, but one on the speed's + counts twice" {
  set_time_limit(120s)
  tab = resume(Game(7))
  press_twice(tab, middle_of(tab, "Add marker A") + Vector { y: 12.0 })
  expect saved_game(tab).markers == [Mass { x: 450, y: 300, weight: 50 }]
  tab.click("Hit the balls")
  wait(whole_volley)
  tab.click("Aim my own ball")
  press_twice(tab, middle_of(tab, "Faster"))
  expect shown_aim(tab)[2] == "202 yd/s"
}

test "a double tap on a message's OK leaves the marker where it was" {
  set_time_limit(120s)
  tab = on_a_phone(exact_game())
  for button in ["Scorecard", "Copy a challenge", "Close"] {
    tab.tap(button)
    wait(600ms)
  }

  press_twice(tab, middle_of(tab, css(".toast button", showing: "OK")), is_finger: true, gap: 400ms)
  expect saved_game(tab) == exact_game() and tab.count(css(".toast")) == 0
}
