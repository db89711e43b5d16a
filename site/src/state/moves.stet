// What the buttons and the keys do.
import ./guess
import ./playback
import ./answer
import ./session

pub live can_hit =
  not session.current.is_locked() and session.current.volleys_left() > 0 and not playback.is_running

pub fn hit() {
  if @can_hit and session.use_volley() { playback.play() }
}

pub fn lock_in() {
  guess.cancel_drag()
  if not session.lock_in() { return }
  playback.play()
  answer.light_up()
  Window.focus("verdict")
}

pub fn toggle_replay() {
  if session.current.is_locked() { playback.toggle() }
}

pub fn next_hole() {
  session.next_hole()
  Window.focus("hit")
}
