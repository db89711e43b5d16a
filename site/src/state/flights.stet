// Which shots are on the range, and how each one flies past the asteroids and past the markers.
import ../rules/lineup { Lineup }
import ../rules/replay { replay_all }
import ./guess
import ./session { CountedVolley }

// A volley in the dark keeps the shots that it began with, even if another tab adds one.
pub var paid_for: Lineup? = none

live lineup: Lineup =
  (if session.is_guessing { @paid_for } else { none }) else :all(session.current.own_balls)

pub live shots = @lineup.shots(session.round.shots)
pub live lone_ball = if @lineup is :alone(_, ball) { some(ball) } else { none }
pub live replays = replay_all(@shots, session.round.asteroids, guess.markers)

// If two tabs save within a few milliseconds, one's save is lost, and with it an own ball.
pub live has_unsaved_ball =
  @paid_for is some(:alone(index, ball)) and session.current.own_balls.get(index) != ball

pub fn begin_volley(counted: CountedVolley) { @paid_for = counted.lineup }
pub fn end_volley() { @paid_for = none }
