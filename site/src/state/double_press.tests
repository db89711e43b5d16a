import json
import test_tabs { BoundingBox, BrowserTab, css, wait }
import ../helpers/fakes { WillingCopier }
import ../helpers/games { after_a_volley, exact_game, game_after, guessed, marker_a }
import ../helpers/presses { click_range }
import ../helpers/tabs { marker_cards, on_a_phone, resume, saved_game, shown_aim, whole_volley }
import ../rules/game { Game }
import ../rules/range { Mass }
import ../rules/vector { Vector }
import ./copier { Copier }

with test_tabs, Copier = WillingCopier {}

fn middle_of(tab: BrowserTab, target: Str) -> Vector {
  box = tab.bounding_box(target)
  Vector { x: box.x + box.width / 2.0, y: box.y + box.height / 2.0 }
}

// Presses whatever is at this pixel of the window.
fn press_at(tab: BrowserTab, at: Vector, is_finger: Bool = false) {
  front = css(if tab.count(css("dialog")) > 0 { "dialog:not(:has(~ dialog))" } else { "body" })
  box = tab.bounding_box(front)
  if is_finger {
    tab.finger_down(front, at.x - box.x, at.y - box.y)
    tab.finger_up()
  } else {
    tab.point_at(front, at.x - box.x, at.y - box.y)
    tab.pointer_down()
    tab.pointer_up()
  }
}

fn press_twice(tab: BrowserTab, at: Vector, is_finger: Bool = false, gap: Duration = 100ms) {
  wait(1s)
  press_at(tab, at, is_finger: is_finger)
  wait(gap)
  press_at(tab, at, is_finger: is_finger)
}

test "a double click on the scorecard's Close leaves the marker where it was" {
  set_time_limit(120s)
  tab = resume(exact_game())
  for gap in [100ms, 250ms, 450ms] {
    tab.click("Scorecard")
    press_twice(tab, middle_of(tab, "Close"), gap: gap)
    expect not tab.is_visible("Close") and marker_cards(tab) == ["A 717 yd out, center 68 Mt"]
  }

  tab.reload()
  tab.click("Lock in my guess")
  expect tab.is_visible("100 of 100 points")
}

test "a click that's later, or further off, is one of its own" {
  set_time_limit(120s)
  (gap, aside, moves) = each(
    (1s, 0.0, true),
    (550ms, 0.0, true),
    (0s, 200.0, true),
    (0s, 32.0, true),
    (0s, 28.0, false),
  )
  tab = resume(exact_game())
  tab.click("Scorecard")
  close = middle_of(tab, "Close")
  press_at(tab, close)
  wait(gap)
  press_at(tab, close - Vector { x: aside })
  expect (saved_game(tab) != exact_game()) == moves
}

test "a double press on either answer to a link puts no marker on the range" {
  set_time_limit(120s)
  is_finger = each(false, true)
  tab = if is_finger { on_a_phone(exact_game()) } else { resume(exact_game()) }
  for (answer, playing) in [("Keep playing", exact_game()), ("Give up this card", Game(7))] {
    tab.visit("/?course=7")
    press_twice(tab, middle_of(tab, answer), is_finger: is_finger)
    expect saved_game(tab) == playing and not tab.is_visible(answer)
  }
}

test "a double click on Add marker doesn't set its weight, but one on the speed's + counts twice" {
  set_time_limit(120s)
  tab = resume(Game(7))
  press_twice(tab, middle_of(tab, "Add marker A") + Vector { y: 12.0 })
  expect saved_game(tab).markers == [Mass { x: 450, y: 300, weight: 50 }]
  tab.click("Hit the balls")
  wait(whole_volley)
  tab.click("Aim my own ball")
  press_twice(tab, middle_of(tab, "Faster"))
  expect shown_aim(tab)[2] == "202 yd/s"
}

test "a double tap on a message's OK leaves the marker where it was" {
  set_time_limit(120s)
  tab = on_a_phone(exact_game())
  for button in ["Scorecard", "Copy a challenge", "Close"] {
    tab.tap(button)
    wait(600ms)
  }

  press_twice(tab, middle_of(tab, css(".toast button", showing: "OK")), is_finger: true, gap: 400ms)
  expect saved_game(tab) == exact_game() and tab.count(css(".toast")) == 0
}

type Screen = first | guessing | aiming | replay | scorecard | help | question | message

// Opens a screen afresh, and gives a selector for the part of it that's in front.
fn open_screen(tab: BrowserTab, screen: Screen) -> Text {
  var playing = guessed([50, 50], [(0, 0, 0), (90, 0, 0)])
  expect playing.use_volley()
  if screen == :guessing { playing.remove_marker(0) }
  if screen == :replay { expect playing.lock_in() }
  tab.store(:local, "game", if screen == :first { none } else { some(json.encode(playing)) })
  tab.visit(if screen is :first | :question { "/?course=7" } else { "/" })
  if screen == :aiming { tab.press("b") }
  if screen == :help { tab.press("?") }
  if screen is :scorecard | :message { tab.press_in("Scorecard", "enter") }
  if screen == :message {
    tab.press_in("Copy a challenge", "enter")
    tab.press_in("Close", "enter")
  }

  wait(600ms)
  match screen {
    :scorecard | :help | :question => "dialog"
    :message => ".toast"
    else => "body"
  }
}

// These stay where they are, and are meant to count every press.
const repeating = ".setting *, .replay *, .shots *, [aria-label^='Turn the sound']"

test "after any button, no press near it does anything unless it's on a control that was there" {
  set_time_limit(240s)
  (screen, is_finger) = (each(Screen.all), each(false, true))
  tab = if is_finger { on_a_phone(Game(42)) } else { resume(Game(42)) }
  if is_finger {
    tab.resize(390, if screen == :replay { 1100 } else { 860 })
  }

  tab.set_frame_rate(2)
  front = open_screen(tab, screen)
  buttons = tab.bounding_boxes(css("{front} button:enabled:not({repeating})"))
  controls = tab.bounding_boxes(css("{front} :is(button:enabled, input, canvas)"))
  for button in buttons {
    _ = open_screen(tab, screen)
    middle = Vector { x: button.x + button.width / 2.0, y: button.y + button.height / 2.0 }
    press_at(tab, middle, is_finger: is_finger)
    after_one = (tab.stored(:local, "game"), tab.screen())
    for (x, y) in [(0.0, 0.0), (0.0, 14.0), (-20.0, -20.0), (0.0, 28.0), (14.0, -14.0)] {
      at = middle + Vector { x, y }

      // The browser gives a control a tap that only just misses it.
      reach = if is_finger { 10.0 } else { 1.0 }
      touched = BoundingBox {
        x: at.x - reach,
        y: at.y - reach,
        width: 2.0 * reach,
        height: 2.0 * reach,
      }

      if at.y < 0.0 or controls.any(other => other != button and other.overlaps(touched)) {
        continue
      }

      press_at(tab, at, is_finger: is_finger)
      expect (at, tab.stored(:local, "game"), tab.screen()) == (at, after_one.0, after_one.1)
    }
  }
}

test "a double click outside a dialog only closes it" {
  set_time_limit(120s)
  is_finger = each(false, true)
  tab = resume(exact_game())
  tab.click("Scorecard")
  press_twice(tab, Vector { x: 200.0, y: 400.0 }, is_finger: is_finger)
  expect not tab.is_visible("Close") and saved_game(tab) == exact_game()
}

test "a press on a control that was there already works at once, however near" {
  set_time_limit(120s)
  is_finger = each(false, true)
  tab = on_a_phone(after_a_volley([], []))
  add = tab.bounding_box("Add marker A")
  press_at(tab, Vector { x: 200.0, y: add.y + 3.0 }, is_finger: is_finger)
  press_at(tab, Vector { x: 200.0, y: add.y - 25.0 }, is_finger: is_finger)
  wait(1s)
  between = middle_of(tab, "Turn right").toward(middle_of(tab, "Faster"), 0.5)
  for aside in [10.0, -10.0, 10.0, 10.0] {
    press_at(tab, between + Vector { y: aside }, is_finger: is_finger)
  }

  expect saved_game(tab).markers.size == 1 and shown_aim(tab) == ["300 yd", "1° right", "203 yd/s"]
}

test "a tap on Hit the balls works just after one on Add marker, which is below it" {
  set_time_limit(120s)
  tab = on_a_phone(Game(42))
  (x, top) = (middle_of(tab, "Hit the balls").x, tab.bounding_box("Add marker A").y)
  for y in [top + 3.0, top - 25.0] { press_at(tab, Vector { x, y }, is_finger: true) }
  expect saved_game(tab) == after_a_volley([marker_a], [])
}

test "a double click on Remove takes one marker, and not the next as well" {
  tab = resume(game_after([50, 50]))
  click_range(tab, 300.0, 100.0)
  click_range(tab, 700.0, 300.0)
  tab.double_click("Remove marker A")
  expect marker_cards(tab) == ["A 700 yd out, center 50 Mt"]
}

// The screen's text has each button in brackets, with its state after a comma.
fn enabled_buttons(tab: BrowserTab) -> List<Text> {
  labels = tab.screen().split('[').list()[1..].map(rest => Text(rest.cut(']').0))
  labels.filter(label => not label.ends_with(", disabled")).map(label => Text(label.cut(':').0))
}

test "a double click on any button does to the game just what one click does" {
  set_time_limit(240s)
  var playing = guessed(List.filled(6, 50), [(0, 0, 0), (90, 0, 0), (0, 90, 9)])
  for _ in 0..each(0, 1, 2) { playing.remove_marker(0) }
  if each(false, true) and not playing.lock_in() { return }
  tab = resume(playing)
  for button in enabled_buttons(tab) {
    outcomes = [false, true].map(is_double => {
      tab.store(:local, "game", json.encode(playing))
      tab.store(:local, "muted", none)
      tab.reload()
      if is_double { tab.double_click(button) } else { tab.click(button) }
      (button, tab.stored(:local, "game"))
    })

    expect outcomes[1] == outcomes[0]
  }
}
