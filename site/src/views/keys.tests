import json
import test_tabs { css, wait }
import ../helpers/games { after_a_volley, game_after, marked }
import ../helpers/tabs { is_aiming, marker_cards, resume, saved_game, whole_volley }
import ../rules/game { Game }
import ../rules/range { Mass }

with test_tabs

test "a hole can be played with the keys alone" {
  set_time_limit(120s)
  tab = resume(game_after([50, 50]))
  for key in ["a", "a", "a", "right", "right", "up", ".", "s", "left", "down", ",", ","] {
    tab.press(key)
  }

  expect marker_cards(tab) == ["A 445 yd out, 5 right 48 Mt", "B 460 yd out, 155 left 51 Mt"]
  tab.press("x")
  tab.press("l")
  expect marker_cards(tab) == ["A 460 yd out, 155 left 51 Mt"]
  for key in ["n", "a", "h", "l", "r"] { tab.press(key) }
  expect tab.is_visible("Hole 3 of 9") and tab.is_visible("Play the replay")
  tab.press("n")
  expect tab.is_visible("Hole 4 of 9") and tab.is_visible("4 volleys left")
}

test "the arrows follow the screen when the range stands upright" {
  tab = resume(Game(42))
  tab.resize(390, 800)
  wait(200ms)
  for key in ["a", "up", "up", "left"] { tab.press(key) }
  expect marker_cards(tab) == ["A 460 yd out, 5 left 50 Mt"]
}

test "a slider keeps the arrow keys while it has the focus" {
  tab = resume(Game(42))
  tab.press("a")
  tab.press_in("Weight of marker A", "right")
  expect marker_cards(tab) == ["A 450 yd out, center 51 Mt"]
}

test "holding a key down uses just one volley" {
  set_time_limit(120s)
  tab = resume(Game(42))
  tab.set_frame_rate(5)
  tab.key_down("h")
  wait(whole_volley)
  tab.key_repeat("h")
  expect tab.is_visible("2 volleys left") and tab.is_enabled("Hit the balls")
}

test "the help gives the grades, and the keys do nothing behind it" {
  tab = resume(Game(42))
  tab.press("?")
  expect tab.texts(css(".grades li"))[..4]
    == ["Hole in one −3 from 95", "Eagle −2 from 85", "Birdie −1 from 70", "Par from 50"]
  tab.press("h")
  tab.press("escape")
  expect tab.is_visible("3 volleys left") and tab.count(css("dialog")) == 0
}

test "the help explains own balls and their keys, and closing it doesn't cancel aiming" {
  tab = resume(after_a_volley([], []))
  for key in ["b", "?"] { tab.press(key) }
  for said in ["costs one volley", "Aim my own ball", "Hit my ball", "Move the tee"] {
    expect tab.has_text(css("dialog"), said)
  }

  for key in ["h", "escape"] { tab.press(key) }
  expect is_aiming(tab) and tab.is_visible("2 volleys left")
  expect tab.has_text(css(".advice"), "Drag the machine")
  tab.press("escape")
  expect not is_aiming(tab)
}

test "the help explains the count of rings" {
  tab = resume(Game(42))
  tab.press("?")
  for said in ["how many rings stayed on", "never more than 10 yards from their balls"] {
    expect tab.has_text(css("dialog"), said)
  }
}

test "no key sets the balls off once the volleys have run out" {
  var spent = Game(42)
  expect spent.use_volley() and spent.use_volley() and spent.use_volley()
  tab = resume(spent)
  for key in ["h", "r", "l", "n", "enter", "space"] {
    tab.press(key)
    expect tab.has_text(css(".advice"), "Press the range")
  }
}

// These keys take `marker_a` to `first_asteroid`.
test "the keys alone can earn full points, as the mouse can" {
  set_time_limit(120s)
  tab = resume(Game(42))
  for (key, times) in [("a", 1), ("right", 53), ("shift+right", 2), (".", 18), ("l", 1)] {
    for _ in 0..times { tab.press(key) }
  }

  expect tab.texts(css(".pairs li")) == ["A Dead center 100 points Guessed 68, was 68 Mt"]
}

// With these six steps, any marker can be turned into any other.
test "some key makes each of the smallest changes to a marker, whichever way up the range is" {
  set_time_limit(120s)
  playing = marked(1, [Mass { x: 400, y: 200, weight: 50 }])
  tab = resume(playing)
  tab.resize(each(1280, 390), 800)
  wait(200ms)
  reached = guessing.flat_map(command => {
    tab.store(:local, "game", json.encode(playing))
    tab.press(command.keys)
    saved_game(tab).markers
  })

  for step in [-1, 1] {
    expect reached.has(Mass { x: 400 + step, y: 200, weight: 50 })
    expect reached.has(Mass { x: 400, y: 200 + step, weight: 50 })
    expect reached.has(Mass { x: 400, y: 200, weight: 50 + step })
  }
}

test "after a slider has been used, the arrows move the next marker that's added" {
  tab = resume(game_after([50, 50]))
  tab.press("a")
  tab.press_in("Weight of marker A", "right")
  for key in ["a", "right"] { tab.press(key) }
  expect marker_cards(tab) == ["A 450 yd out, center 51 Mt", "B 455 yd out, 150 left 50 Mt"]
}

test "wherever the focus was left, a key changes the selected marker and no other" {
  set_time_limit(120s)
  tab = resume(game_after([50, 50]))
  for key in ["a", "a"] { tab.press(key) }
  tab.focus(each("Hit the balls", "Remove marker A", "Weight of marker A"))
  if not tab.has_text(css(".selected .letter"), "B") { tab.press("s") }
  for command in guessing.filter(command => command.id is :nudge(_) | :weigh(_)) {
    before = marker_cards(tab)
    tab.press(command.keys)
    after = marker_cards(tab)
    expect after[0] == before[0] and after[1] != before[1]
  }
}
