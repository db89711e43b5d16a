// The clock that the balls fly by.
import ../rules/flight { ticks_per_second }
import ../rules/replay { replay_all }
import ../rules/volley
import ./guess
import ./session

// A hidden tab gets no frames, so a longer gap than this counts as a pause.
const longest_frame_ms = 200.0

pub live replays = replay_all(session.round.shots, session.round.asteroids, guess.markers)
pub live duration = volley.duration(@replays)

// The time is in ticks. It's none between volleys, when the picture is as the last one left it.
var clock: F64? = none
pub var is_running = false
pub live time = min(@clock else @duration, @duration)

pub fn play() {
  @clock = 0.0
  @is_running = true
}

pub fn finish() {
  @clock = none
  @is_running = false
}

task run_clock {
  run while @is_running

  var last_frame = await Window.next_frame()
  loop {
    now = await Window.next_frame()
    advance(min(now - last_frame, longest_frame_ms) / 1000.0 * F64(ticks_per_second))
    last_frame = now
  }
}

fn advance(ticks: F64) {
  later = @time + ticks
  if later >= @duration { finish() } else { @clock = later }
}
