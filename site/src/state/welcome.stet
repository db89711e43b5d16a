// The clock of the demo, which loops until the player tees off.
import ../paint/demo
import ../rules/flight { ticks_per_second }
import ./session

// The page opens with balls already in the air.
const head_start = 150.0

pub var time = head_start
pub live step = demo.step_at(@time)

task loop_demo {
  run while not session.has_begun

  // Someone who has asked for less motion gets just the last picture.
  if Window.matches_media("(prefers-reduced-motion: reduce)") {
    @time = demo.length
    return
  }

  start = await Window.next_frame()
  loop {
    seconds = (await Window.next_frame() - start) / 1000.0
    @time = (head_start + seconds * F64(ticks_per_second)).floor_mod(demo.length)
  }
}
