import json
import test_tabs { wait }
import ../helpers/games { game_after, guessed }
import ../helpers/tabs { resume, whole_volley }
import ../rules/game { Game }

with test_tabs

test "a volley waits while its tab is hidden" {
  tab = resume(Game(42))
  tab.click("Hit the balls")
  tab.hide()
  wait(1m)
  tab.show()
  wait(1s)
  expect tab.is_disabled("Hit the balls")
}

test "a volley waits while the scorecard covers it" {
  tab = resume(Game(42))
  tab.click("Hit the balls")
  tab.click("Scorecard")
  wait(whole_volley)
  tab.click("Close")
  expect tab.is_disabled("Hit the balls")
}

test "a replay doesn't run on into a hole that another tab has opened" {
  tab = resume(guessed([], [(0, 0, 0)]))
  tab.click("Lock in my guess")
  tab.store(:local, "game", json.encode(game_after([100])))
  expect tab.is_visible("Hole 2 of 9") and tab.is_enabled("Hit the balls")
}
