import test_tabs { wait }
import ../helpers/pixels { canvas, pixel_of }
import ../helpers/tabs { resume }
import ../rules/game { Game }

with test_tabs

test "the yardage signs aren't cut off on a narrow phone" {
  set_time_limit(120s)
  tab = resume(Game(42))
  tab.resize(340, 760)
  wait(200ms)
  box = tab.bounding_box(canvas())
  level = pixel_of(tab, Vector { x: 400.0 }).y

  // Whether the green of the sign at 400 yards shows this many pixels from the edge.
  is_inked = [1.0, 8.0, 9.0].map(inset => [-3.0, -2.0, -1.0, 0.0, 1.0, 2.0].any(rise => {
    color = tab.color_at(canvas(), box.width - inset, level + rise)
    color.a > 150 and color.g > color.b + 20
  }))

  expect not is_inked[0] and is_inked[1..].has(true)
}
