// The hole that plays itself on the first screen. It isn't on any course, so it spoils nothing.
import ../rules/flight { Shot }
import ../rules/grip
import ../rules/pairing { Pair }
import ../rules/range { Mass }
import ../rules/replay { replay_all }
import ../rules/round
import ../rules/vector { Vector }
import ../rules/volley { Volley }
import ./scene { Lighting, Scene }

pub type Step = watch | mark | compare

const asteroid = Mass { x: 470, y: 290, weight: 70 }
const marker = Mass { x: 445, y: 305, weight: 58 }

const shots: List<Shot> = [
  Shot { tee: 100, velocity: Vector { x: 200.0, y: 25.0 } },
  Shot { tee: 230, velocity: Vector { x: 205.0, y: -16.0 } },
  Shot { tee: 370, velocity: Vector { x: 200.0, y: 8.0 } },
  Shot { tee: 510, velocity: Vector { x: 205.0, y: -20.0 } },
]

const replays = replay_all(shots, [asteroid], [marker])

// These are in ticks from the start of the demo.
const marking_starts = volley.duration(replays) - 60.0
const comparing_starts = marking_starts + 170.0
pub const length = comparing_starts + volley.duration(replays) + 150.0

pub fn step_at(time: F64) -> Step {
  if time < marking_starts { :watch } else if time < comparing_starts { :mark } else { :compare }
}

pub fn scene_at(time: F64) -> Scene {
  (volley_time, lighting): (F64, Lighting) = match step_at(time) {
    :watch => (time, :dark([], none))
    :mark => (time, :dark([marker_at(time - marking_starts)], 0))
    :compare => {
      since = time - comparing_starts
      (since, :lit([Pair { marker, asteroid }], min(since / 60.0, 1.0), none))
    }
  }

  :watching(Volley { shots, replays, time: volley_time }, lighting, shows_balls: true)
}

// The marker glides into place, and then grows.
fn marker_at(time: F64) -> Mass {
  to_glide = 1.0 - min(time / 80.0, 1.0)
  to_grow = 1.0 - ((time - 80.0) / 60.0).clamp(0.0, 1.0)
  gliding = grip.moved(marker, Vector { x: -150.0, y: 120.0 } * to_glide * to_glide)
  grip.heavier(gliding, (-36.0 * to_grow).to_int_clamped())
}

expect round.Round.of([asteroid], shots) is not none
