import test_tabs { BrowserTab, css, open_blank_tab, wait }
import ../helpers/games { old_seventh_hole }
import ../helpers/presses { slide, touch }
import ../helpers/tabs { marker_cards, open_saved, phone, saved_game }

with test_tabs

test "a swipe from a slider scrolls the page and leaves the weight, and a tap there sets it" {
  set_time_limit(120s)
  tab = open_saved(phone(), old_seventh_hole)
  slider = "Weight of marker C"
  box = tab.bounding_box(slider)
  tab.finger_down(slider, 25.0, box.height / 2.0)
  tab.finger_move(slider, 25.0, box.height / 2.0 - 120.0)
  tab.finger_up()
  expect tab.bounding_box(slider).y < box.y
  expect marker_cards(tab)[2] == "C 280 yd out, 50 left 60 Mt" and tab.value(slider) == "60"
  tab.reload()
  expect marker_cards(tab)[2] == "C 280 yd out, 50 left 60 Mt"
  tab.finger_down(slider, 25.0, box.height / 2.0)
  tab.finger_up()
  expect marker_cards(tab)[2] == "C 280 yd out, 50 left 21 Mt" and tab.value(slider) == "21"
}

// The screen's text has each field as <Name: "value">.
fn sliders(tab: BrowserTab) -> List<Text> {
  tab.screen().split('<').list()[1..].map(rest => Text(rest.cut(':').0))
}

type Accident = scroll | slanted_scroll | pinch_along | pinch_from_range | turn | interruption

fn have(tab: BrowserTab, slider: Str, accident: Accident) {
  if accident == :pinch_from_range { touch(tab, 100.0, 300.0, finger: 2) }
  tab.finger_down(slider, 25.0, 8.0)
  match accident {
    :scroll => tab.finger_move(slider, 25.0, -112.0)
    :slanted_scroll => tab.finger_move(slider, 105.0, -73.0)
    else => tab.finger_move(slider, 55.0, 8.0)
  }

  if accident == :interruption { return tab.cancel_touch() }
  if accident == :pinch_along { tab.finger_down(slider, 100.0, 8.0, finger: 2) }
  if accident == :turn { tab.resize(700, 390) }
  if accident == :turn { slide(tab, 400.0, 300.0) } else { tab.finger_move(slider, 15.0, 8.0) }
  tab.finger_up()
  if accident == :pinch_along { tab.finger_move(slider, 130.0, 8.0, finger: 2) }
  if accident == :pinch_from_range { slide(tab, 400.0, 300.0, finger: 2) }
  if accident is :pinch_along | :pinch_from_range { tab.finger_up(finger: 2) }
  tab.resize(390, 700)
}

test "only a tap or a drag along it sets any slider, and not a scroll, a pinch or a turn" {
  set_time_limit(240s)
  (keys, count): (List<Text>, Int) = each(([], 3), (["b"], 3), (["l", "r"], 1))
  tab = open_saved(phone(), old_seventh_hole)
  tab.set_frame_rate(5)
  for key in keys {
    tab.press(key)
    wait(1s)
  }

  expect sliders(tab).size == count
  for slider in sliders(tab) {
    before = (saved_game(tab), tab.screen())
    for accident in Accident.all {
      tab.scroll_by(css(".panel hgroup"), 0.0, -2000.0)
      have(tab, slider, accident)
      expect (accident, saved_game(tab), tab.screen()) == (accident, before.0, before.1)
    }

    // The keys still work after all that. A drag shows as it goes, and stays when it's let go.
    tab.press_in(slider, "home")
    least = tab.screen()
    expect least != before.1
    tab.finger_down(slider, 25.0, 8.0)
    tab.finger_move(slider, 70.0, 8.0)
    dragged = tab.screen()
    tab.finger_up()
    expect dragged != least and tab.screen() == dragged
  }
}
