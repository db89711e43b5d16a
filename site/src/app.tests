import json
import test_tabs { BrowserTab, css, open_tab, wait }
import ./helpers { game_after, guessed, is_gold, resume, whole_volley }
import ./rules/course { round_at }
import ./rules/flight { fly }
import ./rules/game { Game }

with test_tabs

test "a ball follows its real flight, and leaves no trail" {
  set_time_limit(120s)
  round = round_at(42, 1)
  point = fly(round.shots[0], round.asteroids).at(120)
  tab = resume(Game(42))
  tab.set_frame_rate(30)
  tab.click("Hit the balls")
  wait(2500ms)

  // The ball is hit after 0.8 seconds, and gets to the point two seconds later.
  sightings = List.filled_by(20, _ => {
    wait(33ms)
    is_gold(tab, point)
  })

  expect sightings[7..13].has(true)
  expect not sightings[..7].has(true) and not sightings[13..].has(true)
}

test "volleys go one at a time until they run out, and a reload doesn't bring them back" {
  set_time_limit(120s)
  tab = resume(Game(42))
  for left in ["2 volleys left", "1 volley left", "0 volleys left"] {
    tab.double_click("Hit the balls")
    expect tab.texts(css(".volleys p")) == [left] and tab.is_disabled("Hit the balls")
    wait(whole_volley)
  }

  tab.reload()
  expect tab.count(css(".pip.spent")) == 3 and tab.is_disabled("Hit the balls")
}

test "a volley waits while its tab is hidden" {
  tab = resume(Game(42))
  tab.click("Hit the balls")
  tab.hide()
  wait(1m)
  tab.show()
  wait(1s)
  expect tab.is_disabled("Hit the balls")
}

test "the sound stays off once it's been turned off" {
  tab = resume(Game(42))
  tab.click("Turn the sound off")
  tab.reload()
  expect tab.is_visible("Turn the sound on")
}

test "every screen fits a small phone" {
  set_time_limit(120s)
  tab = resume(guessed([96, 3, 70, 69, 49, 3], [(0, 0, 0), (90, 0, 0), (0, 90, 9)]))
  tab.resize(340, 640)
  for button in ["Lock in my guess", "Pause the replay", "Scorecard", "Close", "How to play"] {
    expect not tab.overflows_horizontally(css("html, dialog, td"))
    tab.click(button)
  }

  expect not tab.overflows_horizontally(css("html, dialog"))
}

test "a replay doesn't run on into a hole that another tab has opened" {
  tab = resume(guessed([], [(0, 0, 0)]))
  tab.click("Lock in my guess")
  tab.store(:local, "game", json.encode(game_after([100])))
  expect tab.is_visible("Hole 2 of 9") and tab.is_enabled("Hit the balls")
}

test "two tabs share one hole's volleys" {
  set_time_limit(120s)
  (first, second) = (resume(Game(42)), open_tab("/"))
  first.click("Hit the balls")
  second.click("Hit the balls")
  expect first.is_visible("1 volley left") and second.is_visible("1 volley left")
}

test "nothing breaks under random presses" {
  set_time_limit(240s)
  tab = resume(game_after([50, 50]))
  tab.set_frame_rate(2)
  tab.run_random_steps(60)
}

// The screen's text has each button in brackets, with its state after a comma.
fn enabled_buttons(tab: BrowserTab) -> List<Text> {
  labels = tab.screen().split('[').list()[1..].map(rest => Text(rest.cut(']').0))
  labels.filter(label => not label.ends_with(", disabled")).map(label => Text(label.cut(':').0))
}

test "a double click on any button does to the game just what one click does" {
  set_time_limit(240s)
  var playing = guessed(List.filled(6, 50), [(0, 0, 0), (90, 0, 0), (0, 90, 9)])
  for _ in 0..each(0, 1, 2) { playing.remove_marker(0) }
  if each(false, true) and not playing.lock_in() { return }
  tab = resume(playing)
  for button in enabled_buttons(tab) {
    outcomes = [false, true].map(is_double => {
      tab.store(:local, "game", json.encode(playing))
      tab.store(:local, "muted", none)
      tab.reload()
      if is_double { tab.double_click(button) } else { tab.click(button) }
      (button, tab.stored(:local, "game"))
    })

    expect outcomes[1] == outcomes[0]
  }
}
