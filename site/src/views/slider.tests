import test_tabs { BrowserTab, open_blank_tab, wait }
import ../helpers { marker_cards, open_old_seventh_hole }

with test_tabs

fn seventh_hole_on_a_phone() -> BrowserTab {
  tab = open_blank_tab()
  tab.add_touch_screen()
  tab.resize(390, 700)
  open_old_seventh_hole(tab)
  tab
}

test "a swipe from a slider scrolls the page and leaves the weight, and a tap there sets it" {
  set_time_limit(120s)
  tab = seventh_hole_on_a_phone()
  slider = "Weight of marker C"
  box = tab.bounding_box(slider)
  tab.finger_down(slider, 25.0, box.height / 2.0)
  tab.finger_move(slider, 25.0, box.height / 2.0 - 120.0)
  tab.finger_up()
  expect tab.bounding_box(slider).y < box.y
  expect marker_cards(tab)[2] == "C 280 yd out, 50 left 60 Mt" and tab.value(slider) == "60"
  tab.reload()
  expect marker_cards(tab)[2] == "C 280 yd out, 50 left 60 Mt"
  tab.finger_down(slider, 25.0, box.height / 2.0)
  tab.finger_up()
  expect marker_cards(tab)[2] == "C 280 yd out, 50 left 21 Mt" and tab.value(slider) == "21"
}
