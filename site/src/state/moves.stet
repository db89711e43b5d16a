// What the buttons and the keys do.
import ../rules/scoring { grade_of }
import ./aiming
import ./answer
import ./drag
import ./playback
import ./session
import ./sheets
import ./sounds

live is_idle = not playback.is_running and not aiming.is_active

pub live can_hit = @is_idle and session.is_guessing and session.current.volleys_left() > 0
pub live can_aim = @is_idle and session.current.can_hit_own()

pub fn hit() {
  if @can_hit and session.use_volley() is some(counted) { playback.hit(counted) }
}

pub fn start_aiming() {
  if not @can_aim { return }
  drag.save()
  aiming.start()
  Window.focus("task")
}

pub fn cancel_aiming() {
  aiming.stop()
  Window.focus("aim")
}

pub fn hit_own() {
  if not aiming.is_active { return }
  aiming.stop()
  playback.hit(session.hit_own(copy aiming.current) else return)
  Window.focus("task")
}

pub fn lock_in() {
  if aiming.is_active { return }
  drag.save()
  if not session.lock_in() { return }
  playback.replay()
  answer.light_up()
  if session.current.hole_score() is some(score) { sounds.announce(grade_of(score)) }
  Window.focus("verdict")
}

// After the last hole, what comes next is the scorecard.
pub fn go_on() {
  if session.current.is_over() {
    sheets.open(:scorecard)
  } else if session.current.is_locked() {
    session.next_hole()
    Window.focus("hit")
  }
}
