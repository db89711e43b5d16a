import json
import test_tabs { css, wait }
import ../helpers/games { after_a_volley, first_hole, hunch, marker_a }
import ../helpers/pixels { is_blue, is_gold, is_pink, is_violet }
import ../helpers/tabs { own_ball_list, resume, saved_game, whole_volley }
import ../rules/flight { fly }

with test_tabs

const real = fly(hunch.shot(), first_hole.asteroids)
const ring_path = fly(hunch.shot(), [marker_a])

test "a later volley hits an own ball last, in its own color, at no extra cost" {
  set_time_limit(120s)
  tab = resume(after_a_volley([], [hunch]))
  expect own_ball_list(tab) == ["5 Tee 200, 5° right, 180 yd/s"] and tab.is_visible("1 volley left")
  tab.click("Hit the balls")

  // The fourth ball is hit after 192 ticks, and the fifth after 240.
  wait(5s)
  fourth = fly(first_hole.shots[3], first_hole.asteroids).at(108)
  expect is_gold(tab, fourth) and not is_violet(tab, fourth)
  expect is_violet(tab, real.at(60)) and not is_violet(tab, real.at(30))
  wait(whole_volley)
  expect tab.is_visible("0 volleys left") and own_ball_list(tab).size == 1
}

test "a volley that's under way doesn't gain a ball that another tab hits" {
  set_time_limit(120s)
  tab = resume(after_a_volley([], []))
  tab.click("Hit the balls")
  var other = saved_game(tab)
  expect other.hit_own(hunch, 42, 1)
  tab.store(:local, "game", json.encode(other))
  wait(5s)
  expect own_ball_list(tab).size == 1 and not is_violet(tab, real.at(60))
}

test "the replay has an own ball's trails, parting and button, and the next hole has none" {
  set_time_limit(120s)
  var playing = after_a_volley([marker_a], [hunch])
  expect playing.lock_in()
  tab = resume(playing)
  expect tab.is_visible("0 of 100 points") and own_ball_list(tab).size == 1
  expect tab.texts(css(".shots button")) == [
    "1 Parts at 460 yd",
    "2 Parts at 355 yd",
    "3 Parts at 375 yd",
    "4 Parts at 414 yd",
    "5 Yours Parts at 329 yd",
  ]
  tab.click("5 Yours Parts at 329 yd")
  wait(200ms)
  expect is_violet(tab, real.at(real.last_tick() - 4))
  expect ring_path.points[ring_path.last_tick() - 8..].any(point => is_blue(tab, point))
  expect is_pink(
    tab,
    real.points.first_where(point => point.x > 328.5) else panic("it's too short"),
  )
  tab.click("Next hole")
  expect own_ball_list(tab) == [] and tab.is_visible("3 volleys left")
}
