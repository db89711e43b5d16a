import json
import test_tabs { BrowserTab, css, open_tab, wait }
import ../helpers/games { after_a_volley, first_hole, game_after, hunch, marker_a }
import ../helpers/pixels { is_gold, is_violet }
import ../helpers/presses { aim_at, click_range, point_at }
import ../helpers/tabs {
  is_aiming, marker_cards, own_ball_list, resume, saved_game, shown_aim, whole_volley,
}
import ../rules/flight { fly }
import ../rules/game { Game }

with test_tabs

fn is_flying(tab: BrowserTab) -> Bool { tab.count(css(".advice"), showing: "Follow one ball") == 1 }

fn expect_no_aiming(tab: BrowserTab) {
  tab.press("b")
  expect tab.is_disabled("Aim my own ball") and not is_aiming(tab)
}

test "aiming is offered once the first volley has flown, and while there's a volley left" {
  set_time_limit(120s)
  tab = resume(Game(5942))
  tab.set_frame_rate(5)
  expect_no_aiming(tab)
  tab.click("Hit the balls")
  for left in ["1 volley left", "0 volleys left"] {
    expect_no_aiming(tab)
    wait(whole_volley)
    tab.press("b")
    expect is_aiming(tab)
    tab.press("h")
    expect tab.is_visible(left) and not is_aiming(tab)
  }

  wait(whole_volley)
  expect_no_aiming(tab)
}

test "an own ball flies alone, and a reload keeps it and its spent volley" {
  set_time_limit(120s)
  tab = resume(after_a_volley([marker_a], []))
  aim_at(tab, hunch)
  expect shown_aim(tab) == ["200 yd", "5° right", "180 yd/s"]
  tab.click("Hit my ball")
  wait(3s)
  expect is_violet(tab, fly(hunch.shot(), first_hole.asteroids).at(132))
  for index, shot in first_hole.shots[..3] {
    expect not is_gold(tab, fly(shot, first_hole.asteroids).at(132 - 48 * index))
  }

  tab.reload()
  expect tab.is_visible("1 volley left") and own_ball_list(tab) == ["5 Tee 200, 5° right, 180 yd/s"]
  expect saved_game(tab) == after_a_volley([marker_a], [hunch])
}

test "cancelling is free, and the aim is kept until the next hole" {
  set_time_limit(120s)
  playing = after_a_volley([marker_a], [])
  tab = resume(playing)
  tab.set_frame_rate(5)
  aim_at(tab, hunch)
  tab.click("Cancel")
  expect saved_game(tab) == playing and tab.is_focused("Aim my own ball")
  for key in ["h", "escape"] {
    tab.press("b")
    expect shown_aim(tab) == ["200 yd", "5° right", "180 yd/s"]
    tab.press(key)
    wait(whole_volley)
  }

  for key in ["l", "n", "h"] { tab.press(key) }
  wait(whole_volley)
  tab.press("b")
  expect tab.is_visible("Hole 2 of 9") and shown_aim(tab) == ["300 yd", "straight", "200 yd/s"]
}

test "while aiming, no key changes a marker or locks in" {
  var playing = game_after(each([], [50, 50]))
  expect playing.use_volley()
  playing.put_marker(0, marker_a)
  tab = resume(playing)
  tab.press("b")
  for key in ["a", "s", "x", "l", "left", "shift+up", ".", "b", "r", "n"] { tab.press(key) }
  expect saved_game(tab) == playing and is_aiming(tab)
  expect not tab.is_visible("Hit the balls") and not tab.is_visible("Lock in my guess")
  for key in ["escape", "x"] { tab.press(key) }
  expect marker_cards(tab) == [] and tab.is_visible("Hit the balls")
}

test "buttons, keys and sliders each make the smallest changes to an aim, and stop at its limits" {
  set_time_limit(120s)
  (width, right, faster) = each((1280, "down", "right"), (390, "right", "up"))
  tab = resume(after_a_volley([], []))
  tab.resize(width, 800)
  wait(200ms)
  tab.press("b")
  for key in [right, "shift+{right}", faster, "shift+{faster}", ",", ","] { tab.press(key) }
  expect shown_aim(tab) == ["306 yd", "2° left", "206 yd/s"]
  for button in ["Move the tee left", "Turn right", "Slower"] { tab.double_click(button) }
  expect shown_aim(tab) == ["304 yd", "straight", "204 yd/s"]
  for slider in ["Tee", "Angle", "Speed"] { tab.press_in(slider, "right") }
  expect shown_aim(tab) == ["305 yd", "1° right", "205 yd/s"]
  for slider in ["Tee", "Angle", "Speed"] { tab.press_in(slider, "end") }
  for button in ["Move the tee right", "Turn right", "Faster"] { tab.click(button) }
  expect shown_aim(tab) == ["550 yd", "30° right", "300 yd/s"]
  for slider in ["Tee", "Angle", "Speed"] { tab.press_in(slider, "home") }
  for button in ["Move the tee left", "Turn left", "Slower"] { tab.click(button) }
  expect shown_aim(tab) == ["50 yd", "30° left", "120 yd/s"]
}

test "a double click on the button, or holding H, spends one volley" {
  set_time_limit(120s)
  tab = resume(after_a_volley([marker_a], []))
  tab.set_frame_rate(5)
  aim_at(tab, hunch)
  if each(true, false) {
    tab.double_click("Hit my ball")
  } else {
    tab.key_down("h")
    for pause in [50ms, whole_volley] {
      wait(pause)
      tab.key_repeat("h")
    }
  }

  expect saved_game(tab) == after_a_volley([marker_a], [hunch])
}

const wide = Aim { tee: 50, angle: -30, speed: 300 }

test "when one tab spends the last volley, the other stops aiming and lists that ball" {
  set_time_limit(120s)
  var playing = after_a_volley([], [])
  expect playing.use_volley()
  (first, second) = (resume(playing), open_tab("/"))
  aim_at(second, hunch)
  aim_at(first, wide)
  first.click("Hit my ball")
  expect not is_aiming(second) and second.is_visible("0 volleys left")
  second.press("h")
  expect own_ball_list(second) == ["5 Tee 50, 30° left, 300 yd/s"]
  expect is_flying(first) and not is_flying(second) and saved_game(second).own_balls == [wide]
}

test "whatever another tab does to end aiming, no ball is hit, even if this tab hasn't yet heard" {
  set_time_limit(240s)
  var locked = after_a_volley([marker_a], [])
  expect locked.lock_in()
  var moved_on = game_after([50])
  expect moved_on.use_volley()
  spent = after_a_volley([], [wide, wide])
  other = each(spent, locked, moved_on, after_a_volley([], [], on_course: 43))
  is_heard = each(true, false)
  tab = resume(after_a_volley([], []))
  tab.press("b")
  tab.store(:local, "game", json.encode(other), is_heard: is_heard)
  if not is_heard { tab.press("h") }
  expect not is_aiming(tab) and not is_flying(tab) and saved_game(tab) == other
}

test "if two tabs hit at the same moment, the ball whose save is lost never flies" {
  set_time_limit(120s)
  tab = resume(after_a_volley([], []))
  aim_at(tab, hunch)
  tab.click("Hit my ball")
  expect is_flying(tab)
  tab.store(:local, "game", json.encode(after_a_volley([], [wide])))
  expect not is_flying(tab) and own_ball_list(tab) == ["5 Tee 50, 30° left, 300 yd/s"]
}

test "a press on the range points the machine, and a drag on the machine moves its tee" {
  set_time_limit(120s)
  playing = after_a_volley([marker_a], [])
  tab = resume(playing)
  (width, height) = each((1280, 800), (390, 700))
  tab.resize(width, height)
  tab.click("Aim my own ball")
  expect shown_aim(tab) == ["300 yd", "straight", "200 yd/s"]
  for (x, y, angle) in [
    (500.0, 400.0, "11° right"),
    (100.0, 50.0, "30° left"),
    (-38.0, 550.0, "30° left"),
    (450.0, 300.0, "straight"),
  ] {
    click_range(tab, x, y)
    expect shown_aim(tab) == ["300 yd", angle, "200 yd/s"]
  }

  point_at(tab, -38.0, 310.0)
  tab.pointer_down()
  expect shown_aim(tab)[0] == "300 yd"
  point_at(tab, 200.0, -10.0)
  tab.pointer_up()
  point_at(tab, 200.0, 400.0)
  expect shown_aim(tab) == ["50 yd", "straight", "200 yd/s"] and saved_game(tab) == playing
}

test "with the storage full, an own ball still flies and costs its volley" {
  set_time_limit(120s)
  tab = resume(after_a_volley([], []))
  tab.set_frame_rate(5)
  tab.set_storage_full(true)
  for left in ["1 volley left", "0 volleys left"] {
    for key in ["b", "h"] { tab.press(key) }
    wait(2s)
    expect is_flying(tab) and tab.is_visible(left)
    wait(7s)
  }

  expect own_ball_list(tab).size == 2
}

test "nothing breaks under random presses that start from aiming" {
  set_time_limit(240s)
  var playing = game_after(List.filled(6, 50))
  expect playing.use_volley()
  tab = resume(playing)
  tab.set_frame_rate(2)
  tab.press("b")
  tab.run_random_steps(40)
}
