import test_tabs { css, wait }
import ../helpers/games { first_hole, game_after, marked }
import ../helpers/pixels { canvas, color_on_range, is_blue }
import ../helpers/presses { click_range, point_at }
import ../helpers/tabs { marker_cards, resume, selected_letter, whole_volley }
import ../rules/flight { fly }
import ../rules/game { Game }
import ../rules/vector { Vector }

with test_tabs

test "a marker is placed by a click, moved by a drag, and sized by its knob or its slider" {
  tab = resume(Game(42))
  click_range(tab, 300.0, 200.0)
  expect marker_cards(tab) == ["A 300 yd out, 100 left 50 Mt"]
  point_at(tab, 310.0, 210.0)
  tab.pointer_down()
  point_at(tab, 410.0, 360.0)
  tab.pointer_up()
  expect marker_cards(tab) == ["A 400 yd out, 50 right 50 Mt"]
  point_at(tab, 454.0, 350.0)
  tab.pointer_down()
  point_at(tab, 472.0, 350.0)
  tab.pointer_up()
  expect marker_cards(tab) == ["A 400 yd out, 50 right 80 Mt"]
  tab.type("Weight of marker A", "25")
  tab.reload()
  expect marker_cards(tab) == ["A 400 yd out, 50 right 25 Mt"]
}

test "once every marker is out, a click fetches the selected one" {
  tab = resume(game_after([50, 50]))
  click_range(tab, 300.0, 100.0)
  tab.click("Add marker B")
  tab.type("Weight of marker A", "70")
  click_range(tab, 700.0, 300.0)
  expect marker_cards(tab) == ["A 700 yd out, center 70 Mt", "B 450 yd out, 150 left 50 Mt"]
  tab.click("Remove marker A")
  expect marker_cards(tab) == ["A 450 yd out, 150 left 50 Mt"]
}

test "a click or a tap on a marker's card selects it" {
  tab = resume(game_after([50, 50]))
  for _ in 0..2 { tab.press("a") }
  tab.click(css(".letter", text: "A"))
  expect selected_letter(tab) == "A"
  tab.tap(css(".letter", text: "B"))
  expect selected_letter(tab) == "B"
}

test "a click off the range, or with the other button, places nothing" {
  tab = resume(Game(42))
  click_range(tab, -40.0, 100.0)
  tab.right_click(canvas())
  expect marker_cards(tab) == []
}

test "a ring flies through the marker's pull" {
  set_time_limit(120s)
  marker = Mass { x: 300, y: 30, weight: 90 }

  // The real ball never comes within 40 yards of this point.
  point = fly(first_hole.shots[0], [marker]).at(80)
  tab = resume(marked(1, [marker]))
  tab.set_frame_rate(30)
  tab.click("Hit the balls")
  wait(1733ms)
  before = color_on_range(tab, point).a
  glows = List.filled_by(20, _ => {
    wait(33ms)
    color = color_on_range(tab, point)
    color.a > before + 50 and color.b > color.r
  })

  expect glows[9..16].has(true) and not glows[19]
}

test "the advice follows the hole along" {
  set_time_limit(120s)
  tab = resume(Game(42))
  tab.set_frame_rate(5)
  advice = css(".advice")
  expect tab.has_text(advice, "Hit the balls, and watch")
  tab.click("Hit the balls")
  expect tab.has_text(advice, "Follow one ball")
  wait(whole_volley)
  expect tab.has_text(advice, "Press the range")
  tab.click("Add marker A")
  for _ in 0..2 {
    expect tab.has_text(advice, "Hit the balls again")
    tab.click("Hit the balls")
    expect tab.has_text(advice, "The blue rings")
    wait(whole_volley)
  }

  expect tab.has_text(advice, "That was the last volley")
}

test "a marker is drawn under the pointer, as large as its weight, even before it's let go" {
  tab = resume(Game(42))
  tab.click("Add marker A")
  tab.type("Weight of marker A", "100")
  point_at(tab, 450.0, 300.0)
  tab.pointer_down()
  point_at(tab, 225.0, 125.0)
  wait(200ms)

  // At 100 Mt its circle is 42 yards from its center, and its knob is 84.
  expect is_blue(tab, Vector { x: 225.0, y: 83.0 }) and is_blue(tab, Vector { x: 309.0, y: 130.0 })
  expect not is_blue(tab, Vector { x: 450.0, y: 258.0 })
}

test "a marker that's added after a removal doesn't hide the one that was left" {
  tab = resume(game_after([50, 50]))
  for button in ["Add marker A", "Add marker B", "Remove marker A", "Add marker B"] {
    wait(1s)
    tab.click(button)
  }

  expect marker_cards(tab) == ["A 450 yd out, 150 left 50 Mt", "B 450 yd out, center 50 Mt"]
}
