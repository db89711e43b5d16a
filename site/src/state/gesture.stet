// A gesture lasts from a first press until the last finger lifts. This calls off one that the
// player can't have meant, wherever on the page it began.
import browser
import ./double_press
import ./drag

// Half a turn changes only the angle, and a window can change its shape without it.
data Facing { angle: Int, is_upright: Bool }

// This is none between gestures.
var first_facing: Facing? = none

// It stays true until the next gesture begins.
pub var is_called_off = false

// These listeners capture, so they hear a press before whatever it lands on.
pub fn watch() {
  window.on_pointerdown(event => press(event), capture: true)
  window.on_pointerup(event => lift(event), capture: true)
  window.on_pointercancel(event => lift(event), capture: true)
  window.on_click(event => click(event), capture: true)
  window.on_resize(_ => call_off_if_turned())
  window.screen.orientation.on_change(_ => call_off_if_turned())
}

// A finger is primary only if no other is down.
fn press(event: browser.PointerEvent) {
  if event.pointer_type == "touch" and not event.is_primary { return call_off() }
  @is_called_off = double_press.is_stray(event)
  @first_facing = facing()
  if @is_called_off { swallow(event) }
}

// A click that a key made has no `detail`, and is no part of a gesture.
fn click(event: browser.PointerEvent) {
  if event.detail == 0 { return }
  if @is_called_off { swallow(event) } else { double_press.note_click(event) }
}

fn swallow(event: Event) {
  event.prevent_default()
  event.stop_propagation()
}

// The browser tells of a turn only at its next frame, and a finger may lift before that.
fn lift(event: browser.PointerEvent) {
  call_off_if_turned()
  @first_facing = none
  double_press.note_lift(event)
}

fn facing() -> Facing {
  Facing {
    angle: window.screen.orientation.angle,
    is_upright: Window.matches_media("(orientation: portrait)"),
  }
}

fn call_off_if_turned() {
  if @first_facing is some(first) and first != facing() { call_off() }
}

fn call_off() {
  @is_called_off = true
  drag.undo_with_selection()
}
