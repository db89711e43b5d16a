// One whole frame of the picture.
import ../rules/flight { Shot }
import ../rules/replay { Replay }
import ./backdrop
import ./balls
import ./brush { Brush }
import ./machine

// `time` is how far the volley has got, in ticks.
pub data Scene { shots: List<Shot>, replays: List<Replay>, time: F64 }

// `seconds` only drives what's there for decoration.
pub fn paint(brush: Brush, scene: Scene, seconds: F64) {
  backdrop.paint_stars(brush, seconds)
  backdrop.paint_fairway(brush)
  backdrop.paint_grid(brush, [])
  machine.paint_machine(brush, scene.shots, scene.time)
  balls.paint_balls(brush, scene.replays, scene.time)
}
