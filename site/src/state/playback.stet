// The clock that the balls fly by.
import tab
import ../rules/flight { ticks_per_second }
import ../rules/volley
import ./flights
import ./ring_count
import ./session { CountedVolley }
import ./sheets
import ./sounds
import ./speaker { Speaker }

// If the browser stalls for longer than this, the balls wait for it.
const longest_frame_ms = 200.0

pub live duration = volley.duration(flights.replays)

// The time is in ticks. It's none between volleys, when the picture is as the last one left it.
var clock: F64? = none
pub var is_running = false
pub live time = min(@clock else @duration, @duration)
pub live percent = @time / @duration * 100.0

// The balls wait while a dialog covers them.
pub live is_flying = @is_running and sheets.shown is none

pub fn hit(counted: CountedVolley) {
  flights.begin_volley(counted)
  play()
}

// The replay's controls do nothing in the dark, where they would give a free look at the balls.
pub fn replay() {
  claim if not old session.current.is_locked() { play never called }

  if session.current.is_locked() { play() }
}

fn play() {
  // Whatever sets the balls off asks the audio to wake, unless the sound is off.
  claim Speaker.wake called or sounds.is_on returned false

  sounds.wake()
  @clock = 0.0
  @is_running = true
}

pub fn finish() {
  flights.end_volley()
  @clock = none
  @is_running = false
}

pub fn toggle() {
  claim if not old session.current.is_locked() {
    identical(@clock, old @clock) and @is_running == old @is_running
  }

  claim if @is_running and not old @is_running {
    Speaker.wake called or sounds.is_on returned false
  }

  if not session.current.is_locked() { return }
  if @clock is none { return replay() }
  @is_running = not @is_running
  if @is_running { sounds.wake() }
}

pub fn seek(to_percent: F64) {
  claim if not old session.current.is_locked() {
    identical(@clock, old @clock) and @is_running == old @is_running
  }

  if not session.current.is_locked() { return }
  @clock = if to_percent < 100.0 { @duration * to_percent / 100.0 } else { none }
  @is_running = false
}

// A replay that ran on into the next hole would be a free volley there.
task stop_between_holes {
  restart on session.course_number, session.hole

  finish()
}

// A ball whose save was lost hasn't been paid for, and is called off while the machine winds up.
task call_off_unsaved_ball {
  run while flights.has_unsaved_ball

  finish()
}

task run_clock {
  run while @is_flying and tab.visible

  var last_frame = await Window.next_frame()
  loop {
    now = await Window.next_frame()
    advance(min(now - last_frame, longest_frame_ms) / 1000.0 * F64(ticks_per_second))
    last_frame = now
  }
}

fn advance(ticks: F64) {
  later = @time + ticks
  if volley.has_launch(flights.replays, @time, later) { sounds.thwack() }
  if session.current.is_locked() and volley.has_parting(flights.replays, @time, later) {
    sounds.ping()
  }

  if later >= @duration { land() } else { @clock = later }
}

// The last ball and ring have gone.
fn land() {
  // The count can't cost a volley or a point, since those are in the saved game.
  claim never uses Storage

  ring_count.record()
  finish()
}
