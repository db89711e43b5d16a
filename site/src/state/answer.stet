// What's shown once a guess has been locked in.
import ../rules/pairing { Pair, best_pairs }
import ./session

const brightening_ms = 1100.0

pub live pairs: List<Pair> = if session.current.is_locked() {
  best_pairs(session.current.markers, session.round.asteroids)
} else {
  []
}

// How far the lights have come up, from 0 to 1.
pub var light = 1.0

// The shot whose trails are picked out from the rest.
pub var singled_out: Int? = none

pub action light_up() {
  restart if running

  @light = 0.0
  start = await Window.next_frame()
  while @light < 1.0 {
    now = await Window.next_frame()
    @light = min((now - start) / brightening_ms, 1.0)
  }
}

pub fn toggle_shot(index: Int) {
  @singled_out = if @singled_out == index { none } else { index }
}

task forget_shot {
  restart on session.course_number, session.hole

  @singled_out = none
}
