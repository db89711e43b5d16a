// The timing of a volley, in which the machine slides along its rail and hits each shot in turn.
// Times are in ticks from the start of the volley, and may fall between two of them.
import ./aim { Aim }
import ./flight { Flight, Shot }
import ./range
import ./replay { Replay }
import ./vector { Vector }

const launch_gap = 48.0

// The machine slides for this long, and then stands still until it swings.
const sliding_ticks = 30.0

// A ball takes this long to fade where it has stopped.
pub const fading_ticks = 20.0

// A volley as it stands at one time. If it's an own ball that flies alone, `aimed` is how the
// player left the machine.
pub data Volley { shots: List<Shot>, replays: List<Replay>, time: F64, aimed: Aim? = none }

// The time since the shot at this index was hit, which is negative until then.
pub fn Volley.age_of(self, index: Int) -> F64 { @time - launch_time(index) }

pub fn launch_time(index: Int) -> F64 { F64(index + 1) * launch_gap }

pub fn duration(replays: [Replay]) -> F64 {
  var last = launch_time(replays.size)
  for index, replay in replays {
    last = max(last, launch_time(index) + F64(replay.last_tick()))
  }

  last + fading_ticks
}

// Whether a ball is hit after `from`, and no later than `to`.
pub fn has_launch(replays: [Replay], from: F64, to: F64) -> Bool {
  for index in 0..replays.size {
    if from < launch_time(index) <= to { return true }
  }

  false
}

// Whether a shot's two flights part company in that time.
pub fn has_parting(replays: [Replay], from: F64, to: F64) -> Bool {
  for index, replay in replays {
    if replay.parting is some(tick) and from < launch_time(index) + F64(tick) <= to { return true }
  }

  false
}

// Where a ball is at this age, which is the time since it was hit.
pub fn ball_at(flight: Flight, age: F64) -> Vector {
  tick = age.floor().to_int_clamped(0, flight.last_tick())
  flight.at(tick).toward(flight.at(tick + 1), (age - F64(tick)).clamp(0.0, 1.0))
}

// How bright a ball is at this age, from 0 to 1. It doesn't show before it's hit.
pub fn brightness(flight: Flight, age: F64) -> F64 {
  if age < 0.0 { return 0.0 }
  (1.0 - (age - F64(flight.last_tick())) / fading_ticks).clamp(0.0, 1.0)
}

// How far across the range the machine is. It ends in the middle of its rail, and starts there too
// unless the player has stood it somewhere else.
pub fn machine_at(shots: [Shot], time: F64, stood_at: Int? = none) -> F64 {
  home = F64(range.width) / 2.0
  stops = [stood_at.map(tee => F64(tee)) else home] + shots.map(shot => F64(shot.tee)) + [home]
  leg = (time / launch_gap).floor().to_int_clamped(0, shots.size)
  waited = time - F64(leg) * launch_gap - (launch_gap - sliding_ticks) / 2.0
  share = (waited / sliding_ticks).clamp(0.0, 1.0)
  stops[leg] + (stops[leg + 1] - stops[leg]) * share * share * (3.0 - 2.0 * share)
}
