// The clock that the balls fly by.
import tab
import ../rules/course
import ../rules/flight { ticks_per_second }
import ../rules/lineup { Lineup }
import ../rules/replay { replay_all }
import ../rules/rings { RingCount, count_rings }
import ../rules/volley
import ./guess
import ./session { CountedVolley }
import ./sheets
import ./sounds
import ./speaker { Speaker }

// If the browser stalls for longer than this, the balls wait for it.
const longest_frame_ms = 200.0

// A volley in the dark keeps the shots that it began with, even if another tab adds one.
pub var paid_for: Lineup? = none

live lineup: Lineup =
  (if session.is_guessing { @paid_for } else { none }) else :all(session.current.own_balls)

pub live shots = @lineup.shots(session.round.shots)
pub live lone_ball = if @lineup is :alone(_, ball) { some(ball) } else { none }
pub live replays = replay_all(@shots, session.round.asteroids, guess.markers)
pub live duration = volley.duration(@replays)

// The time is in ticks. It's none between volleys, when the picture is as the last one left it.
var clock: F64? = none
pub var is_running = false
pub live time = min(@clock else @duration, @duration)
pub live percent = @time / @duration * 100.0

// The balls wait while a dialog covers them.
pub live is_flying = @is_running and sheets.shown is none

// This is taken once, as a volley ends. If it followed the markers, it would test guesses for free.
pub var ring_count: RingCount? = none

pub fn hit(counted: CountedVolley) {
  @paid_for = counted.lineup
  play()
}

// The replay's controls do nothing in the dark, where they would give a free look at the balls.
pub fn replay() {
  claim if not old session.current.is_locked() { play never called }

  if session.current.is_locked() { play() }
}

fn play() {
  // Whatever sets the balls off asks the audio to wake, unless the sound is off.
  claim Speaker.wake called or sounds.is_on returned false

  sounds.wake()
  @clock = 0.0
  @is_running = true
}

pub fn finish() {
  @paid_for = none
  @clock = none
  @is_running = false
}

pub fn toggle() {
  claim if not old session.current.is_locked() {
    identical(@clock, old @clock) and @is_running == old @is_running
  }

  claim if @is_running and not old @is_running {
    Speaker.wake called or sounds.is_on returned false
  }

  if not session.current.is_locked() { return }
  if @clock is none { return replay() }
  @is_running = not @is_running
  if @is_running { sounds.wake() }
}

pub fn seek(to_percent: F64) {
  claim if not old session.current.is_locked() {
    identical(@clock, old @clock) and @is_running == old @is_running
  }

  if not session.current.is_locked() { return }
  @clock = if to_percent < 100.0 { @duration * to_percent / 100.0 } else { none }
  @is_running = false
}

// A replay that ran on into the next hole would be a free volley there.
task stop_between_holes {
  restart on session.course_number, session.hole

  finish()
}

// It's the saved game that's watched, since the next ball may be hit in another tab.
task drop_ring_count {
  restart on session.course_number, session.hole, session.current.volleys_used, session.is_guessing

  @ring_count = none
}

// If two tabs save within a few milliseconds, one's save is lost. A ball that's lost in that way
// hasn't been paid for, and is called off while the machine is still winding up.
task call_off_unsaved_ball {
  run while @paid_for is some(:alone(index, ball)) and session.current.own_balls.get(index) != ball

  finish()
}

task run_clock {
  run while @is_flying and tab.visible

  var last_frame = await Window.next_frame()
  loop {
    now = await Window.next_frame()
    advance(min(now - last_frame, longest_frame_ms) / 1000.0 * F64(ticks_per_second))
    last_frame = now
  }
}

fn advance(ticks: F64) {
  later = @time + ticks
  if volley.has_launch(@replays, @time, later) { sounds.thwack() }
  if session.current.is_locked() and volley.has_parting(@replays, @time, later) { sounds.ping() }
  if later >= @duration { land() } else { @clock = later }
}

// The last ball and ring have gone.
fn land() {
  // The count can't cost a volley or a point, since those are in the saved game.
  claim never uses Storage

  @ring_count = count_paid_rings()
  finish()
}

fn count_paid_rings() -> RingCount? {
  // The count is of the balls that were paid for, flown just as the replay would fly them.
  spec in_play = course.round_at(session.current.course, session.current.hole)
  claim if session.is_guessing and @paid_for is some(lineup) {
    flown = replay_all(lineup.shots(in_play.shots), in_play.asteroids, guess.markers)
    result == count_rings(flown, guess.markers)
  } else {
    result is none
  }

  if not session.is_guessing or @paid_for is none { return none }
  count_rings(@replays, guess.markers)
}
