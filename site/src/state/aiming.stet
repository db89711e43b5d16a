// Aiming a ball of the player's own. None of it is saved until the ball is hit.
import ../rules/aim { Aim, Step, first_aim }
import ./drag
import ./session

var is_wanted = false

pub live is_active = @is_wanted and session.current.can_hit_own()
pub var current = first_aim

pub fn start() { @is_wanted = true }

pub fn stop() {
  @is_wanted = false
  drag.release_machine()
}

pub fn set(ball: Aim) { @current = ball }
pub fn step(by: Step) { set(@current.stepped(by)) }

task start_each_hole_afresh {
  restart on session.course_number, session.hole

  stop()
  @current = first_aim
}

// Another tab may spend the last volley, or lock in.
task stop_when_too_late {
  run while not session.current.can_hit_own()

  stop()
}
