import test_tabs { css, wait }
import ./helpers { is_gold, resume, whole_volley }
import ./rules/course { round_at }
import ./rules/flight { fly }
import ./rules/game { Game }

with test_tabs

test "a ball follows its real flight, and leaves no trail" {
  set_time_limit(120s)
  round = round_at(42, 1)
  point = fly(round.shots[0], round.asteroids).at(120)
  tab = resume(Game(42))
  tab.set_frame_rate(30)
  tab.click("Hit the balls")
  wait(2500ms)

  // The ball is hit after 0.8 seconds, and gets to the point two seconds later.
  sightings = List.filled_by(20, _ => {
    wait(33ms)
    is_gold(tab, point)
  })

  expect sightings[7..13].has(true)
  expect not sightings[..7].has(true) and not sightings[13..].has(true)
}

test "volleys go one at a time until they run out, and a reload doesn't bring them back" {
  set_time_limit(120s)
  tab = resume(Game(42))
  for left in ["2 volleys left", "1 volley left", "0 volleys left"] {
    tab.double_click("Hit the balls")
    expect tab.texts(css(".volleys p")) == [left] and tab.is_disabled("Hit the balls")
    wait(whole_volley)
  }

  tab.reload()
  expect tab.count(css(".pip.spent")) == 3 and tab.is_disabled("Hit the balls")
}

test "a volley waits while its tab is hidden" {
  tab = resume(Game(42))
  tab.click("Hit the balls")
  tab.hide()
  wait(1m)
  tab.show()
  wait(1s)
  expect tab.is_disabled("Hit the balls")
}

test "the sound stays off once it's been turned off" {
  tab = resume(Game(42))
  tab.click("Turn the sound off")
  tab.reload()
  expect tab.is_visible("Turn the sound on")
}
