import test_tabs { BrowserTab, css, open_blank_tab, wait }
import ../helpers/fakes { Reader }
import ../helpers/games { after_a_volley, guessed, marked, old_seventh_hole }
import ../helpers/pixels { camera_of, is_pink }
import ../helpers/presses { aim_at, point_at }
import ../helpers/tabs {
  longest_volley, open_saved, own_ball_list, resume, saved_game, whole_volley,
}
import ../helpers/words { Word, read_range }
import ../rules/aim { Aim }
import ../rules/course
import ../rules/grip
import ../rules/range { Mass }
import ../rules/replay { replay_all }

with test_tabs, Lettering = Reader {}

// The range stands up on the first of these, and lies down on the second.
const screens = [(700, 1100), (1280, 800)]

// The words that are level with this point, and within `reach` yards to either side of it.
fn words_by(words: [Word], x: Int, y: Int, reach: F64 = 1.0) -> List<Text> {
  near =
    words.filter(word => (word.at.x - F64(x)).abs() < 1.0 and (word.at.y - F64(y)).abs() < reach)
  near.map(word => word.text).sorted()
}

fn expect_signs(words: [Word]) {
  for yards in 100..=800 by 100 {
    expect words_by(words, yards, 620, reach: 20.0) == ["{yards}"]
  }
}

// A marker's letter is on it, and its weight is beside it.
fn expect_marker(words: [Word], marker: Mass, letter: Str, weight: Str) {
  expect words_by(words, marker.x, marker.y) == [letter]
  expect words_by(words, marker.x, marker.y, reach: 130.0) == [weight, letter]
}

test "every word on the range is true of what it labels, in the dark and in the light" {
  set_time_limit(120s)
  a = Mass { x: 690, y: 270, weight: 70 }
  b = Mass { x: 540, y: 150, weight: 50 }
  c = Mass { x: 280, y: 250, weight: 60 }
  tab = resume(marked(7, [a, b, c]))
  tab.set_frame_rate(5)
  for screen in screens {
    words = read_range(tab, screen)
    expect_signs(words)
    expect_marker(words, a, "A", "70 Mt")
    expect_marker(words, b, "B", "50 Mt")
    expect_marker(words, c, "C", "60 Mt")
    expect words.size == 8 + 6
  }

  tab.click("Lock in my guess")
  expect tab.is_visible("75 of 100 points")
  wait(whole_volley)
  for screen in screens {
    words = read_range(tab, screen)
    expect_signs(words)
    expect [a, b, c].map(marker => words_by(words, marker.x, marker.y)) == [["A"], ["B"], ["C"]]
    expect words_by(words, 701, 253, reach: 80.0) == ["84 Mt"]
    expect words_by(words, 518, 129, reach: 80.0) == ["51 Mt"]
    expect words_by(words, 264, 265, reach: 80.0) == ["55 Mt"]
    tees = [88, 161, 250, 358, 409, 512].map(across => words_by(words, 0, across))
    expect tees == [["1"], ["2"], ["3"], ["4"], ["5"], ["6"]]
    expect words.size == 8 + 3 + 3 + 6 + 5
  }
}

test "a marker's words match the panel's once another is removed, and while its knob is pulled" {
  set_time_limit(120s)
  playing = guessed(List.filled(6, 50), List.filled(3, (0, 0, 0)))
  tab = resume(playing)
  tab.click("Remove marker A")
  left = playing.markers[1..]
  knob = grip.knob(left[0])
  point_at(tab, knob.x, knob.y)
  tab.pointer_down()
  point_at(tab, knob.x + 10.0, knob.y)
  words = read_range(tab, (1200, 800))
  (letters, weights) = (tab.texts(css(".markers .letter")), tab.texts(css(".markers .weight")))
  expect letters == ["A", "B"] and weights[0] != "51 Mt" and weights[1] == "84 Mt"
  for index, marker in left { expect_marker(words, marker, letters[index], weights[index]) }
  expect words.size == 8 + 4
}

test "in the light, the letters, weights and shots' numbers match the panel's" {
  set_time_limit(120s)

  // These markers are in the opposite order to their asteroids.
  var playing = guessed(List.filled(each(0, 2, 8), 50), List.filled(3, (-90, 0, -9)))
  expect playing.lock_in()
  round = course.round_at(42, playing.hole)
  tab = resume(playing)
  words = read_range(tab, (1200, 800))
  for marker in playing.markers {
    letter = words_by(words, marker.x, marker.y).join(" ")
    weight = words_by(words, marker.x + 90, marker.y, reach: 80.0).join(" ")
    cards = tab.texts(css(".pairs li", showing: "Guessed {marker.weight}, was {weight}"))
    expect cards.size == 1
      and cards[0].starts_with("{letter} ")
      and cards[0].ends_with("was {weight}")
  }

  for index, flights in replay_all(round.shots, round.asteroids, playing.markers) {
    number = words_by(words, 0, round.shots[index].tee).join(" ")
    outcome = flights.parting_yards().map(yards => "Parts at {yards} yd") else "Stays together"
    expect tab.texts(css(".shots button")).has("{number} {outcome}")
  }

  dots = tab.count(css(".shots .parted"))
  expect words.size == 8 + 2 * playing.markers.size + round.shots.size + dots
}

fn numbers_in(words: [Word]) -> List<Word> {
  words.filter(word => (word.text.to_int() else 100) < 100)
}

test "a pink dot has its shot's number, from the moment that it appears" {
  set_time_limit(120s)
  ball = Aim { tee: 150, angle: 0, speed: 150 }
  var playing = after_a_volley([Mass { x: 647, y: 150, weight: 49 }], [ball], on_course: 5942)
  expect playing.lock_in()
  tab = resume(playing)
  out_on_the_range = numbers_in(read_range(tab, (1200, 800))).filter(word => word.at.x > 60.0)
  expect out_on_the_range.map(word => word.text) == ["5"]
  expect out_on_the_range[0].at.distance_to(Vector { x: 613.0, y: 145.0 }) < 35.0
  tab.type("Replay position", "50")
  expect numbers_in(read_range(tab, (1280, 800))).map(word => word.text)
    == ["1", "2", "3", "4", "5"]
}

test "an older game takes four own balls, and then no number in its replay overlaps another" {
  set_time_limit(240s)
  tab = open_saved(open_blank_tab(), old_seventh_hole)
  tab.set_frame_rate(5)
  expect tab.is_visible("4 volleys left") and own_ball_list(tab) == []
  expect tab.count(css(".strip .played")) == 6 and tab.count(css(".markers .weight")) == 3
  own_balls = [
    Aim { tee: 88, angle: 0, speed: 200 },
    Aim { tee: 88, angle: 10, speed: 200 },
    Aim { tee: 550, angle: 30, speed: 300 },
    Aim { tee: 400, angle: 0, speed: 120 },
  ]
  for ball in own_balls {
    aim_at(tab, ball)
    tab.click("Hit my ball")
    wait(9s)
  }

  tab.click("Lock in my guess")
  expect tab.is_visible("75 of 100 points")
    and own_ball_list(tab)[3] == "10 Tee 400, straight, 120 yd/s"
  expect tab.texts(css(".shots button")) == [
    "1 Parts at 662 yd", "2 Parts at 357 yd", "3 Parts at 438 yd", "4 Parts at 359 yd",
    "5 Parts at 522 yd", "6 Stays together", "7 Yours Parts at 488 yd", "8 Yours Parts at 406 yd",
    "9 Yours Stays together", "10 Yours Parts at 310 yd",
  ]
  wait(longest_volley)
  round = course.round_at(42, 7)
  shots = round.shots + own_balls.map(ball => ball.shot())
  replays = replay_all(shots, round.asteroids, saved_game(tab).markers)
  for screen in [(390, 700), (1280, 800)] {
    numbers = numbers_in(read_range(tab, screen))
    fitted = camera_of(tab)
    expect numbers.size == 18
    for index, number in numbers {
      at = fitted.to_screen(number.at)
      expect 9.9 < at.x < fitted.width - 9.9 and 9.9 < at.y < fitted.height - 9.9
      expect numbers[..index].all(other => fitted.to_screen(other.at).distance_to(at) > 19.9)
    }

    // Each shot's tee and dot have its own number close by.
    for index, flights in replays {
      its_own = numbers.filter(number => number.text == "{index + 1}")
      for tick in [some(0), flights.parting].filter_map(tick => tick) {
        point = flights.real.at(tick)
        expect its_own.any(number => number.at.distance_to(point) * fitted.scale() < 40.0)
        expect tick == 0 or is_pink(tab, point)
      }
    }
  }
}
