import test_tabs { wait }
import ../helpers/fakes { Reader }
import ../helpers/games { after_a_volley, first_asteroid }
import ../helpers/pixels { canvas }
import ../helpers/tabs { resume, saved_game, whole_volley }
import ../helpers/words { read_range }
import ../paint/lettering { Lettering }

with test_tabs, Lettering = Reader {}

test "whatever stands still on the range is painted again, once, when the canvas is restored" {
  set_time_limit(240s)
  keys: List<Text> = each([], ["b"], ["h"], ["l"], ["l", "r"])
  tab = resume(after_a_volley([first_asteroid], []))
  tab.set_frame_rate(5)
  for key in keys { tab.press(key) }
  wait(whole_volley)
  frame = read_range(tab, (700, 1100)).map(word => word.text)
  saved = saved_game(tab)
  for _ in 0..2 {
    earlier = Lettering.write.calls.size
    tab.fire_event(canvas(), "contextrestored")
    wait(1s)
    expect frame.size >= 8 and Lettering.write.calls[earlier..].map(call => call.args.text) == frame
  }

  expect saved_game(tab) == saved
}
