// A slider that a finger sets only on purpose. The browser's own moves as soon as it's touched,
// before anyone can tell a tap from a scroll or a pinch.
import browser
import ../state/gesture

// The browser asks for a number as a finger lands. That one waits, since this may yet be a scroll.
// If the finger lifts it was a tap, and if the browser asks again it's sliding along. `was` is the
// number to go back to.
type Touch = landed | waiting(asked: F64) | sliding(was: F64) | called_off

pub view Slider(number: F64, on.set: F64, ...input) {
  // This is none while the mouse or the keys are used.
  var touch: Touch? = none

  fn ask_for(asked: F64) {
    match @touch {
      some(:landed) => @touch = :waiting(asked)
      some(:waiting(_)) => {
        @touch = :sliding(number)
        on.set(asked)
      }
      none | some(:sliding(_)) => on.set(asked)
      some(:called_off) => {}
    }
  }

  fn call_off() {
    if @touch is some(:sliding(was)) { on.set(was) }
    if @touch is not none { @touch = :called_off }
  }

  // A finger is still on the slider after a pointercancel, so a touch lasts until its touchend.
  fn lift(event: Event?) {
    if @touch is some(:waiting(asked)) { on.set(asked) }
    if event?.as<TouchEvent>() is some(lifted) and lifted.target_touches.is_empty() {
      @touch = none
    }
  }

  task follow_gesture {
    run while gesture.is_called_off

    call_off()
  }

  <input
    ...
    type="range"
    value={number}
    on.input={ask_for(value)}
    on.touchstart={@touch = if gesture.is_called_off { :called_off } else { :landed }}
    on.pointercancel={call_off()}
    on.touchend={lift(browser.event_of(event.handle))}
    on.touchcancel={lift(browser.event_of(event.handle))}
  />
}
