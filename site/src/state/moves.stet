// What the buttons and the keys do.
import ./playback
import ./session

pub live can_hit =
  not session.current.is_locked() and session.current.volleys_left() > 0 and not playback.is_running

pub fn hit() {
  if @can_hit and session.use_volley() { playback.play() }
}
