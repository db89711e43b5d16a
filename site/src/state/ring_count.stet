// How many rings stayed on in the last volley.
import ../rules/course
import ../rules/replay { replay_all }
import ../rules/rings { RingCount, count_rings }
import ./flights
import ./guess
import ./session

// This is taken once, as a volley ends. If it followed the markers, it would test guesses for free.
pub var latest: RingCount? = none

pub fn record() { @latest = count_paid_rings() }

fn count_paid_rings() -> RingCount? {
  // The count is of the balls that were paid for, flown just as the replay would fly them.
  spec in_play = course.round_at(session.current.course, session.current.hole)
  claim if session.is_guessing and flights.paid_for is some(lineup) {
    flown = replay_all(lineup.shots(in_play.shots), in_play.asteroids, guess.markers)
    result == count_rings(flown, guess.markers)
  } else {
    result is none
  }

  if not session.is_guessing or flights.paid_for is none { return none }
  count_rings(flights.replays, guess.markers)
}

// It's the saved game that's watched, since the next ball may be hit in another tab.
task drop_count {
  restart on session.course_number, session.hole, session.current.volleys_used, session.is_guessing

  @latest = none
}
