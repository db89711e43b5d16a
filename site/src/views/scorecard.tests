import test_tabs { css, open_tab, wait }
import ../helpers/games { exact_game, game_after, last_hole }
import ../helpers/tabs { resume, saved_game }

with test_tabs

test "the strip has each hole's result and their total" {
  tab = resume(game_after([96, 30, 55]))
  expect tab.texts(css(".strip > *")) == ["−3", "+1", "E", "4", "5", "6", "7", "8", "9", "−2"]
  expect tab.texts(css(".strip .current")) == ["4"]
}

test "the last hole leads to the whole card, which can be copied, and then to a new course" {
  tab = resume(last_hole())
  tab.click("Lock in my guess")
  tab.click("Pause the replay")
  tab.click("See my scorecard")
  expect tab.texts(css("dialog h2")) == ["You finished 9 under par"]
  expect tab.texts(css("tbody tr")) == [
    "1 96 Hole in one −3",
    "2 88 Eagle −2",
    "3 70 Birdie −1",
    "4 69 Par",
    "5 49 Bogey +1",
    "6 3 Double bogey +2",
    "7 85 Eagle −2",
    "8 72 Birdie −1",
    "9 100 Hole in one −3",
  ]

  tab.click("Copy a challenge")
  copied = tab.copied() else ""
  expect copied.starts_with("Find the Dark Asteroid, course 42\n🌟🟡🟢⚪🟣⚫🟡🟢🌟 −9\nhttp")
  expect copied.ends_with("/?course=42")
  tab.click("New course")
  expect tab.is_visible("Hole 1 of 9") and tab.count(css("dialog")) == 0
  expect saved_game(tab).is_untouched() and saved_game(tab).course != 42
}

test "with no hole played, the card says so, and a challenge is just the course and its link" {
  tab = resume(exact_game())
  tab.click("Scorecard")
  expect tab.texts(css("dialog h2")) == ["No holes played yet"]
  tab.click("Copy a challenge")
  lines = (tab.copied() else "").split('\n').list()
  expect lines.size == 2 and lines[0] == "Find the Dark Asteroid, course 42"
  expect lines[1].starts_with("http") and lines[1].ends_with("/?course=42")
}
