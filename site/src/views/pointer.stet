// The mouse, or a finger, on the range.
import ../paint/camera { Camera }
import ../rules/grip
import ../rules/vector { Vector }
import ../state/aiming
import ../state/drag
import ../state/gesture
import ../state/guess

// How many pixels a press may miss a knob by.
const mouse_leeway = 12.0
const finger_leeway = 20.0

// Whether the pointer was last seen over something that can be dragged.
pub var is_over_handle = false

pub fn press(event: PointerEvent) {
  if event.button != 0 or gesture.is_called_off { return }
  drag.start(event.id, point_of(event), leeway_of(event))
}

pub fn follow(event: PointerEvent) {
  (point, leeway) = (point_of(event), leeway_of(event))
  if drag.is_made_by(event.id) { drag.move_to(point) }
  @is_over_handle = if aiming.is_active {
    aiming.current.hold_at(point, leeway) is some(:sliding(_))
  } else {
    grip.grip_at(guess.markers, point, leeway) is not none
  }
}

pub fn lift(event: PointerEvent) {
  if drag.is_made_by(event.id) { drag.save() }
}

pub fn cancel(event: PointerEvent) {
  if drag.is_made_by(event.id) { drag.undo_with_selection() }
}

fn camera_of(event: PointerEvent) -> Camera { Camera { width: event.width, height: event.height } }

fn point_of(event: PointerEvent) -> Vector {
  camera_of(event).to_range(Vector { x: event.x, y: event.y })
}

fn leeway_of(event: PointerEvent) -> F64 {
  (if event.touch { finger_leeway } else { mouse_leeway }) / camera_of(event).scale()
}
