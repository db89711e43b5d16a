import json
import test_tabs { css, open_tab }
import ../helpers/games { asteroid_x, asteroid_y, first_asteroid, game_after, last_hole }
import ../helpers/presses { click_range }
import ../helpers/tabs { resume, saved_game }
import ../rules/game { Game }

with test_tabs

test "a card that's half played isn't thrown away without asking" {
  tab = resume(game_after([96]))
  tab.click("Scorecard")
  tab.click("New course")
  tab.click("Keep playing")
  expect saved_game(tab) == game_after([96])
  tab.click("New course")
  tab.click("Give up this card")
  expect saved_game(tab).is_untouched()
}

test "a link opens its course, once the player agrees to leave their own" {
  tab = resume(game_after([96]))
  tab.visit("/?course=7")
  tab.click("Keep playing")
  expect saved_game(tab) == game_after([96]) and tab.address() == "/"
  tab.visit("/?course=7")
  tab.click("Give up this card")
  expect saved_game(tab) == Game(7)
}

test "a link to the course that's being played, or to none, changes nothing" {
  tab = resume(game_after([96]))
  for number in ["42", "0", "10000", "moon"] {
    tab.visit("/?course={number}")
    expect tab.count(css("dialog")) == 0 and saved_game(tab) == game_after([96])
  }
}

test "even a first hole isn't thrown away unasked, once it has a marker or a volley" {
  tab = resume(Game(42))
  tab.click(each("Add marker A", "Hit the balls"))
  begun = saved_game(tab)
  tab.visit("/?course=7")
  tab.press("escape")
  expect saved_game(tab) == begun and not begun.is_untouched()
}

test "giving up one card doesn't throw away another that a second tab has saved meanwhile" {
  first = resume(game_after([96]))
  first.visit("/?course=7")
  second = open_tab("/?course=7")
  second.click("Give up this card")
  for key in ["a", "l", "n"] { second.press(key) }
  played = saved_game(second)
  first.click("Give up this card")
  expect played.course == 7 and played.hole == 2 and saved_game(first) == played
  expect first.is_visible("Another tab has played on, so its card has been kept.")
}

test "Tee off doesn't throw away a card that its tab hasn't heard of" {
  tab = open_tab("/")
  tab.store(:local, "game", json.encode(game_after([90, 80])), is_heard: false)
  tab.click("Tee off")
  expect saved_game(tab) == game_after([90, 80]) and tab.is_visible("Hole 3 of 9")
}

test "a link doesn't throw away a finished card unasked" {
  tab = resume(last_hole())
  tab.click("Lock in my guess")
  finished = saved_game(tab)
  tab.visit("/?course=7")
  expect saved_game(tab) == finished
  expect tab.is_visible("You've finished course 42, and will lose that card.")
  tab.click("Keep this card")
  expect saved_game(tab) == finished
  tab.visit("/?course=7")
  tab.click("Give up this card")
  expect saved_game(tab) == Game(7)
}

test "a friend who follows a challenge finds the asteroid in the same place" {
  tab = resume(game_after([96]))
  tab.click("Scorecard")
  tab.click("Copy a challenge")
  (_, query) = (tab.copied() else "").cut('?')
  friend = open_tab("/?{query else ""}", browser: "friend's")
  friend.click("Tee off")
  click_range(friend, asteroid_x, asteroid_y)
  friend.type("Weight of marker A", "{first_asteroid.weight}")
  friend.click("Lock in my guess")
  expect friend.is_visible("100 of 100 points")
}
