// One whole frame of the picture.
import ../rules/flight { Shot }
import ../rules/range { Mass }
import ../rules/replay { Replay }
import ./backdrop
import ./balls
import ./brush { Brush }
import ./machine
import ./markers

// `time` is how far the volley has got, in ticks.
pub data Scene {
  shots: List<Shot>,
  replays: List<Replay>,
  time: F64,
  markers: List<Mass>,
  selected: Int?,
}

pub fn paint(brush: Brush, scene: Scene) {
  backdrop.paint_stars(brush)
  backdrop.paint_fairway(brush)
  backdrop.paint_grid(brush, scene.markers)
  machine.paint_machine(brush, scene.shots, scene.time)
  markers.paint_markers(brush, scene.markers, scene.selected)
  if not scene.markers.is_empty() { balls.paint_ghosts(brush, scene.replays, scene.time) }
  balls.paint_balls(brush, scene.replays, scene.time)
}
