import test_tabs
import ../helpers/games { exact_game, first_asteroid }
import ../helpers/pixels { canvas, pixel_of }
import ../helpers/tabs { resume, saved_game }
import ../rules/grip
import ../rules/range { Mass }

with test_tabs

test "16 pixels from a knob, a finger holds it, and the mouse misses it" {
  (is_finger, marker) = each(
    (true, Mass { ..first_asteroid, weight: 100 }),
    (false, Mass { x: 614, y: 300, weight: 68 }),
  )

  tab = resume(exact_game())
  knob = pixel_of(tab, grip.knob(first_asteroid))
  if is_finger {
    tab.finger_down(canvas(), knob.x - 16.0, knob.y)
    tab.finger_move(canvas(), knob.x - 36.0, knob.y)
    tab.finger_up()
  } else {
    tab.point_at(canvas(), knob.x - 16.0, knob.y)
    tab.pointer_down()
    tab.point_at(canvas(), knob.x - 36.0, knob.y)
    tab.pointer_up()
  }

  expect saved_game(tab).markers == [marker]
}
