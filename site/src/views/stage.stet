// The canvas that the range is drawn on, and the loop that paints it.
import browser
import ../paint/brush { Brush }
import ../paint/camera { Camera }
import ../paint/scene { Scene }
import ../state/session
import ../state/sight
import ../state/viewport
import ./pointer

data Frame { camera: Camera, density: F64, scene: Scene }

// What the canvas shows, if that's known.
var painted: Frame? = none

pub view Stage() {
  <div class="stage">
    <canvas
      id="range"
      role="img"
      aria-label="The driving range"
      class.editable={session.is_guessing}
      class.grabbable={pointer.is_over_handle}
      on.pointerdown={pointer.press(event)}
      on.pointermove={pointer.follow(event)}
      on.pointerup={pointer.lift(event)}
      on.pointercancel={pointer.cancel(event)}
      on.mount={await animate(element)}
    ></canvas>
  </div>
}

// A frame that's the same as the last one isn't painted again, which spares the battery.
fn animate(canvas: HTMLCanvasElement) {
  claim before scene.paint(_, shown) {
    last sight.current_scene() returned latest and identical(latest, shown)
  }

  pen = canvas.get_context("2d") else return

  // The browser gives the canvas back blank after its graphics have been restarted.
  canvas.on_contextrestored(_ => @painted = none)
  loop {
    _ = await Window.next_frame()
    viewport.fit(canvas.client_width, canvas.client_height)
    frame = Frame {
      camera: viewport.camera,
      density: min(window.device_pixel_ratio, 2.0),
      scene: sight.current_scene(),
    }

    if @painted == frame { continue }
    wipe(canvas, pen, frame)
    scene.paint(Brush { pen, camera: viewport.camera }, frame.scene)
    @painted = frame
  }
}

// Clears the canvas, and gives it a pixel for each of the screen's so that its lines are sharp.
fn wipe(canvas: HTMLCanvasElement, pen: CanvasRenderingContext2D, frame: Frame) {
  (size, density) = (frame.camera, frame.density)
  (width, height) = (size.width * density, size.height * density)
  if canvas.width != width.to_int_clamped() { canvas.width = width.to_int_clamped() }
  if canvas.height != height.to_int_clamped() { canvas.height = height.to_int_clamped() }
  pen.set_transform(density, 0, 0, density, 0, 0)
  pen.clear_rect(0, 0, size.width, size.height)
}
