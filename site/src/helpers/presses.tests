// Playing with the mouse or a finger. Positions are in yards on the range.
import test_tabs { BrowserTab, wait }
import ../rules/aim { Aim }
import ../rules/vector { Vector }
import ./pixels { canvas, pixel_of }

pub fn point_at(tab: BrowserTab, x: F64, y: F64) {
  pixel = pixel_of(tab, Vector { x, y })
  tab.point_at(canvas(), pixel.x, pixel.y)
}

pub fn click_range(tab: BrowserTab, x: F64, y: F64) {
  point_at(tab, x, y)
  tab.pointer_down()
  tab.pointer_up()
}

pub fn touch(tab: BrowserTab, x: F64, y: F64, finger: Int = 1) {
  pixel = pixel_of(tab, Vector { x, y })
  tab.finger_down(canvas(), pixel.x, pixel.y, finger: finger)
}

pub fn slide(tab: BrowserTab, x: F64, y: F64, finger: Int = 1) {
  pixel = pixel_of(tab, Vector { x, y })
  tab.finger_move(canvas(), pixel.x, pixel.y, finger: finger)
}

pub fn aim_at(tab: BrowserTab, ball: Aim) {
  tab.click("Aim my own ball")
  for (name, number) in [("Tee", Int(ball.tee)), ("Angle", ball.angle), ("Speed", ball.speed)] {
    tab.type(name, "{number}")
  }

  // A press that came sooner, in the same place, would be taken for half of a double click.
  wait(600ms)
}
