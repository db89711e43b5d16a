// The one drag that can be under way on the range: of a marker while guessing, or of the machine
// while aiming. A marker isn't saved until its drag ends, but an aim changes as the drag goes.
import ../rules/aim { Aim, Hold }
import ../rules/grip { Grip, grip_at, new_marker }
import ../rules/range { Mass }
import ../rules/vector { Vector }
import ./aiming
import ./guess
import ./session

// Each has what it takes to undo the drag.
type Held =
  | marker(grip: Grip, dragged: Mass, chosen_before: Int)
  | machine(hold: Hold, aim_before: Aim)

data Drag { pointer: Int, held: Held }

var current: Drag? = none

// The index of the marker that's being dragged, and that marker as it's now seen.
pub live unsaved_marker: (Int, Mass)? = if @current?.held is some(:marker(grip, dragged, _)) {
  (grip.index, dragged)
} else {
  none
}

pub fn is_made_by(pointer: Int) -> Bool { @current?.pointer == pointer }

// A press may miss what it takes hold of by `leeway` yards.
pub fn start(pointer: Int, point: Vector, leeway: F64) {
  // A second finger never gets here, as gesture.stet calls it off. But a mouse, a pen and a first
  // finger can all be down at once, and one mustn't take over another's drag.
  if @current is some(other) and other.pointer != pointer { return }

  // If this pointer has a drag already, its release was never heard.
  @current = none
  if aiming.is_active {
    hold = aiming.current.hold_at(point, leeway) else return
    @current = Drag { pointer, held: :machine(hold, aiming.current) }
    move_to(point)
  } else if session.is_guessing {
    taken = grip_at(guess.markers, point, leeway) else (grip_in_the_open(point) else return)
    @current = Drag { pointer, held: :marker(taken, taken.marker, guess.last_chosen) }
    guess.select(taken.index)
  }
}

// A press on open ground adds a marker. Once they're all out, it fetches the selected one.
fn grip_in_the_open(point: Vector) -> Grip? {
  if not range.contains(point) { return none }
  if session.current.markers_left() > 0 {
    return Grip { index: guess.markers.size, marker: new_marker(point), part: :body, from: point }
  }

  index = try guess.selected
  marker = Mass { ..new_marker(point), weight: guess.markers[index].weight }
  Grip { index, marker, part: :body, from: point }
}

pub fn move_to(point: Vector) {
  if edit @current is some(moving) {
    match edit moving.held {
      :marker(grip, dragged, _) => dragged = grip.dragged_to(point)
      :machine(hold, _) => aiming.set(aiming.current.dragged_to(hold, point))
    }
  }
}

// These four are the ways that a drag can end.

// The marker is saved where it's seen, or the aim stays as it is.
pub fn save() {
  if @current.take()?.held is some(:marker(grip, dragged, _)) { guess.put(grip.index, dragged) }
}

// The press wasn't meant, so the marker and the selection go back, or the aim does.
pub fn undo_with_selection() {
  match @current.take()?.held else return {
    :marker(_, _, chosen_before) => guess.select(chosen_before)
    :machine(_, aim_before) => aiming.set(aim_before)
  }
}

// The marker goes back, and the selection stays as it is. A drag of the machine goes on.
pub fn undo_marker() {
  if @current?.held is some(:marker(_, _, _)) { @current = none }
}

// The aim stays as it is. A drag of a marker goes on.
pub fn release_machine() {
  if @current?.held is some(:machine(_, _)) { @current = none }
}

// If the game moves on under a marker, as it may in another tab, its drag no longer means anything.
task undo_stale_marker {
  restart on session.current.hole, session.current.card, session.current.markers

  undo_marker()
}
