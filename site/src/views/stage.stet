// The canvas that the range is drawn on.
import browser
import ../paint/brush { Brush }
import ../paint/camera { Camera }
import ../paint/scene { Scene }
import ../state/playback
import ../state/session

pub view Stage() {
  <div class="stage">
    <canvas
      id="range"
      role="img"
      aria-label="The driving range"
      on.mount={await animate(element)}
    ></canvas>
  </div>
}

fn animate(canvas: HTMLCanvasElement) {
  pen = canvas.get_context("2d") else return
  loop {
    now = await Window.next_frame()
    is_still = Window.matches_media("(prefers-reduced-motion: reduce)")
    scene.paint(
      blank_brush(canvas, pen),
      current_scene(),
      if is_still { 0.0 } else { now / 1000.0 },
    )
  }
}

// Wipes the canvas, and gives it a pixel for each of the screen's so that its lines are sharp.
fn blank_brush(canvas: HTMLCanvasElement, pen: CanvasRenderingContext2D) -> Brush {
  camera = Camera { width: F64(canvas.client_width), height: F64(canvas.client_height) }
  density = min(window.device_pixel_ratio, 2.0)
  (width, height) = (camera.width * density, camera.height * density)
  if canvas.width != width.to_int_clamped() { canvas.width = width.to_int_clamped() }
  if canvas.height != height.to_int_clamped() { canvas.height = height.to_int_clamped() }
  pen.set_transform(density, 0, 0, density, 0, 0)
  pen.clear_rect(0, 0, camera.width, camera.height)
  Brush { pen, camera }
}

fn current_scene() -> Scene {
  Scene { shots: session.round.shots, replays: playback.replays, time: playback.time }
}
