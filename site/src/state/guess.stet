// The markers as the player sees them, including one that's in the middle of being dragged.
import ../rules/grip
import ../rules/range { Mass }
import ../rules/vector { Vector }
import ./drag
import ./session

// This may be past the last marker, once some have gone.
pub var last_chosen = 0

pub live markers =
  with_drag(session.current.markers, if session.is_guessing { drag.unsaved_marker } else { none })

pub live selected: Int? = if @markers.is_empty() {
  none
} else {
  min(@last_chosen, @markers.size - 1)
}

fn with_drag(take saved: List<Mass>, unsaved: (Int, Mass)?) -> List<Mass> {
  (index, marker) = unsaved else return saved
  if index < saved.size { saved[index] = marker } else { saved.push(marker) }
  saved
}

pub fn select(index: Int) { @last_chosen = index }

pub fn put(index: Int, marker: Mass) {
  drag.undo_marker()
  select(index)
  session.put_marker(index, marker)
}

pub fn add() {
  drag.undo_marker()
  if session.current.markers_left() > 0 { put(@markers.size, grip.marker_beside(@markers)) }
}

pub fn select_next() { select(((@selected else return) + 1) % @markers.size) }

pub fn nudge(by: Vector) {
  index = @selected else return
  put(index, grip.moved(@markers[index], by))
}

pub fn weigh(megatons: Int) {
  index = @selected else return
  put(index, grip.heavier(@markers[index], megatons))
}

pub fn remove(index: Int) {
  drag.undo_marker()
  session.remove_marker(index)
}
