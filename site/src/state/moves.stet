// What the buttons and the keys do.
import ../rules/scoring { grade_of }
import ./answer
import ./guess
import ./playback
import ./session
import ./sheets
import ./sounds

pub live can_hit =
  session.is_guessing and session.current.volleys_left() > 0 and not playback.is_running

pub fn hit() {
  if @can_hit and session.use_volley() is some(counted) { playback.hit(counted) }
}

pub fn lock_in() {
  guess.let_go()
  if not session.lock_in() { return }
  playback.replay()
  answer.light_up()
  if session.current.hole_score() is some(score) { sounds.announce(grade_of(score)) }
  Window.focus("verdict")
}

// After the last hole, what comes next is the scorecard.
pub fn go_on() {
  if session.current.is_over() {
    sheets.open(:scorecard)
  } else if session.current.is_locked() {
    session.next_hole()
    Window.focus("hit")
  }
}
