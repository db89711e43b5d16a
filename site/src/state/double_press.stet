// When pressing a button uncovers or brings up something else, a second press on that is stray, if
// it comes within half a second and 30 pixels. gesture.stet then swallows it.
//
// Stet also has a guard of its own, on every control that doesn't opt out. It drops a click on a
// control that has taken another's place. That isn't enough, since the range and the sliders act as
// the pointer goes down, before there's any click.
//
// views/guessing.stet deals with two more cases. All three parts are needed, and double_press.tests
// fails if any is taken out.
// - Stet's guard takes a tap on Hit or Aim for the second half of one on Add marker, which has just
//   vanished beside them. So those two opt out, and only this file guards them.
// - Both guards let one button be pressed twice, as the aim's − and + must be. But the next marker
//   moves up to the same Remove button, so that has a `key`, which makes it a new button.
import browser
import ../rules/vector { Vector }

const longest_gap = 500ms
const widest_slip = 30.0

// All that a press can act on. That includes a marker's card, and the outside of a dialog.
const pressable = "button:enabled, input, canvas, li, dialog"

// Each of these covers whatever lies under it.
const layers = ".toast, [popover], dialog, body"

// `beside` is what could be pressed in the button's own layer before it acted, and where that was.
data Click { button: Element, at: Vector, time: MonotonicTime, beside: List<(Element, Vector)> }

var latest: Click? = none

// A click's own position is rounded, and for a finger it's pulled toward the button.
var lifted_at = Vector {}

pub fn note_lift(lift: browser.PointerEvent) { @lifted_at = pixel_of(lift) }

// This has to hear a click before its button does.
pub fn note_click(click: browser.PointerEvent) {
  button = click.target_element?.closest("button, dialog") else return
  layer = button.closest(layers) else return
  @latest = Click {
    button,
    at: @lifted_at,
    time: Clock.monotonic(),
    beside: layer.query_selector_all(pressable).map(other => (other, center_of(other))),
  }
}

pub fn is_stray(press: browser.PointerEvent) -> Bool {
  first = @latest else return false
  if Clock.monotonic() - first.time > longest_gap { return false }
  if pixel_of(press).distance_to(first.at) > widest_slip { return false }
  target = press.target_element?.closest(pressable) else return false
  was_there = first.beside.any(
    ((other, center)) => other == target and center.distance_to(center_of(target)) < 1.0
  )
  target != first.button and not was_there
}

fn pixel_of(event: browser.PointerEvent) -> Vector {
  Vector { x: event.client_x, y: event.client_y }
}

// A button shrinks about its center while it's held.
fn center_of(element: Element) -> Vector {
  box = element.get_bounding_client_rect()
  Vector { x: box.x + box.width / 2.0, y: box.y + box.height / 2.0 }
}
