// The markers as the player sees them, including one that's in the middle of being dragged.
import ../rules/grip { Grip, grip_at, new_marker }
import ../rules/range { Mass }
import ../rules/vector { Vector }
import ./aiming
import ./session

// Nothing is saved until the pointer lets go, so a drag that's interrupted leaves no mark.
data Drag { pointer: Int, grip: Grip, marker: Mass, chosen_before: Int }

var drag: Drag? = none
var last_chosen = 0

pub live markers =
  with_drag(session.current.markers, if session.is_guessing { @drag } else { none })

pub live selected: Int? = if @markers.is_empty() {
  none
} else {
  min(@last_chosen, @markers.size - 1)
}

fn with_drag(take saved: List<Mass>, held: Drag?) -> List<Mass> {
  moving = held else return saved
  if moving.grip.index < saved.size {
    saved[moving.grip.index] = moving.marker
  } else {
    saved.push(moving.marker)
  }

  saved
}

pub fn select(index: Int) { @last_chosen = index }

pub fn put(index: Int, marker: Mass) {
  cancel_drag()
  select(index)
  session.put_marker(index, marker)
}

pub fn add() {
  cancel_drag()
  if session.current.markers_left() > 0 { put(@markers.size, grip.marker_beside(@markers)) }
}

pub fn select_next() { select(((@selected else return) + 1) % @markers.size) }

pub fn nudge(by: Vector) {
  index = @selected else return
  put(index, grip.moved(@markers[index], by))
}

pub fn weigh(megatons: Int) {
  index = @selected else return
  put(index, grip.heavier(@markers[index], megatons))
}

pub fn remove(index: Int) {
  cancel_drag()
  session.remove_marker(index)
}

pub fn press(pointer: Int, point: Vector, leeway: F64) {
  if not session.is_guessing or aiming.is_active { return }
  if @drag is some(held) and held.pointer != pointer { return }
  cancel_drag()
  taken = grip_at(@markers, point, leeway) else (grip_in_the_open(point) else return)
  @drag = Drag { pointer, grip: taken, marker: taken.marker, chosen_before: @last_chosen }
  select(taken.index)
}

// A press on open ground adds a marker. Once they're all out, it fetches the selected one.
fn grip_in_the_open(point: Vector) -> Grip? {
  if not range.contains(point) { return none }
  if session.current.markers_left() > 0 {
    return Grip { index: @markers.size, marker: new_marker(point), part: :body, from: point }
  }

  index = try @selected
  marker = Mass { ..new_marker(point), weight: @markers[index].weight }
  Grip { index, marker, part: :body, from: point }
}

pub fn drag_to(pointer: Int, point: Vector) {
  if edit @drag is some(held) and held.pointer == pointer {
    held.marker = held.grip.dragged_to(point)
  }
}

pub fn release(pointer: Int) {
  if @drag?.pointer == pointer { let_go() }
}

pub fn let_go() {
  if @drag is some(held) { put(held.grip.index, held.marker) }
}

pub fn interrupt(pointer: Int) {
  if @drag?.pointer == pointer { call_off() }
}

pub fn call_off() {
  if @drag is some(held) { select(held.chosen_before) }
  cancel_drag()
}

pub fn cancel_drag() { @drag = none }

// If the game moves on under a drag, as it may in another tab, the drag no longer means anything.
task drop_stale_drag {
  restart on session.current.hole, session.current.card, session.current.markers

  cancel_drag()
}
