// Aiming a ball of the player's own. None of it is saved until the ball is hit.
import ../rules/aim { Aim, Hold, Step, first_aim }
import ../rules/vector { Vector }
import ./session

// A drag that's interrupted puts the aim back as it was.
data Drag { pointer: Int, hold: Hold, was: Aim }

var is_wanted = false
var drag: Drag? = none

pub live is_active = @is_wanted and session.current.can_hit_own()
pub var current = first_aim

pub fn start() { @is_wanted = true }

pub fn stop() {
  @is_wanted = false
  @drag = none
}

pub fn set(ball: Aim) { @current = ball }
pub fn step(by: Step) { set(@current.stepped(by)) }

pub fn press(pointer: Int, point: Vector, leeway: F64) {
  if not @is_active { return }
  if @drag is some(held) and held.pointer != pointer { return }
  @drag = @current.hold_at(point, leeway).map(hold => Drag { pointer, hold, was: @current })
  drag_to(pointer, point)
}

pub fn drag_to(pointer: Int, point: Vector) {
  if @drag is some(held) and held.pointer == pointer { set(@current.dragged_to(held.hold, point)) }
}

pub fn release(pointer: Int) {
  if @drag?.pointer == pointer { @drag = none }
}

pub fn interrupt(pointer: Int) {
  if @drag?.pointer == pointer { call_off() }
}

pub fn call_off() {
  if @drag is some(held) { @current = held.was }
  @drag = none
}

task start_each_hole_afresh {
  restart on session.course_number, session.hole

  stop()
  @current = first_aim
}

// Another tab may spend the last volley, or lock in.
task stop_when_too_late {
  run while not session.current.can_hit_own()

  stop()
}
