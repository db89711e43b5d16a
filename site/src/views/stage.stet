// The canvas that the range is drawn on.
import browser
import ../paint/brush { Brush }
import ../paint/camera { Camera }
import ../paint/demo
import ../paint/scene { Lighting, Scene }
import ../rules/course
import ../rules/grip
import ../rules/pairing { best_pairs }
import ../rules/replay { replay_all }
import ../rules/vector { Vector }
import ../state/aiming
import ../state/answer
import ../state/drag
import ../state/gesture
import ../state/guess
import ../state/playback
import ../state/session
import ../state/sheets
import ../state/welcome

// How many pixels a press may miss a knob by.
const mouse_leeway = 12.0
const finger_leeway = 20.0

data Frame { camera: Camera, density: F64, scene: Scene }

// How the range was fitted to the canvas in the latest frame.
pub var camera = Camera { width: 0.0, height: 0.0 }

// What the canvas shows, if that's known.
var painted: Frame? = none

pub view Stage() {
  var is_over_handle = false

  fn press(event: PointerEvent) {
    if gesture.is_called_off { return }
    drag.start(event.id, point_of(event), leeway_of(event))
  }

  fn follow(event: PointerEvent) {
    (point, leeway) = (point_of(event), leeway_of(event))
    if drag.is_made_by(event.id) { drag.move_to(point) }
    @is_over_handle = if aiming.is_active {
      aiming.current.hold_at(point, leeway) is some(:sliding(_))
    } else {
      grip.grip_at(guess.markers, point, leeway) is not none
    }
  }

  <div class="stage">
    <canvas
      id="range"
      role="img"
      aria-label="The driving range"
      class.editable={session.is_guessing}
      class.grabbable={@is_over_handle}
      on.pointerdown={if event.button == 0 { press(event) }}
      on.pointermove={follow(event)}
      on.pointerup={if drag.is_made_by(event.id) { drag.save() }}
      on.pointercancel={if drag.is_made_by(event.id) { drag.undo_with_selection() }}
      on.mount={await animate(element)}
    ></canvas>
  </div>
}

fn camera_of(event: PointerEvent) -> Camera { Camera { width: event.width, height: event.height } }

fn point_of(event: PointerEvent) -> Vector {
  camera_of(event).to_range(Vector { x: event.x, y: event.y })
}

fn leeway_of(event: PointerEvent) -> F64 {
  (if event.touch { finger_leeway } else { mouse_leeway }) / camera_of(event).scale()
}

// A frame that's the same as the last one isn't painted again, which spares the battery.
fn animate(canvas: HTMLCanvasElement) {
  claim before scene.paint(_, shown) {
    last current_scene() returned latest and identical(latest, shown)
  }

  pen = canvas.get_context("2d") else return

  // The browser gives the canvas back blank after its graphics have been restarted.
  canvas.on_contextrestored(_ => @painted = none)
  loop {
    _ = await Window.next_frame()
    @camera = Camera { width: F64(canvas.client_width), height: F64(canvas.client_height) }
    frame = Frame {
      camera: @camera,
      density: min(window.device_pixel_ratio, 2.0),
      scene: current_scene(),
    }

    if @painted == frame { continue }
    wipe(canvas, pen, frame)
    scene.paint(Brush { pen, camera: @camera }, frame.scene)
    @painted = frame
  }
}

// Clears the canvas, and gives it a pixel for each of the screen's so that its lines are sharp.
fn wipe(canvas: HTMLCanvasElement, pen: CanvasRenderingContext2D, frame: Frame) {
  (size, density) = (frame.camera, frame.density)
  (width, height) = (size.width * density, size.height * density)
  if canvas.width != width.to_int_clamped() { canvas.width = width.to_int_clamped() }
  if canvas.height != height.to_int_clamped() { canvas.height = height.to_int_clamped() }
  pen.set_transform(density, 0, 0, density, 0, 0)
  pen.clear_rect(0, 0, size.width, size.height)
}

fn current_scene() -> Scene {
  // In a game, the lights are on just when the guess has been locked in.
  claim if session.has_begun {
    (result.lighting is :lit(_, _, _)) == session.current.is_locked()
  }

  // What's painted while aiming depends on the aim and the markers, and on nothing else.
  claim if session.has_begun and aiming.is_active {
    identical(result, scene.while_aiming(aiming.current, guess.markers))
  } else {
    result.guide is none
  }

  // The balls are those of the saved game's own hole, and the lights show all of its asteroids.
  spec in_play = course.round_at(session.current.course, session.current.hole)
  spec has_shots = session.has_begun and not aiming.is_active
  claim if has_shots {
    identical(result.replays, replay_all(result.shots, in_play.asteroids, guess.markers))
  }

  // The replay has the machine's shots and then every own ball, and a volley has what was paid for.
  claim if has_shots and (session.current.is_locked() or playback.paid_for is none) {
    identical(result.shots, in_play.shots + session.current.own_balls.map(ball => ball.shot()))
  }

  claim if has_shots and session.is_guessing and playback.paid_for is some(lineup) {
    identical(result.shots, lineup.shots(in_play.shots))
  }

  claim if session.has_begun and result.lighting is :lit(pairs, _, _) {
    pairs == best_pairs(session.current.markers, in_play.asteroids)
  }

  // The replay is of the very guess that was scored, even if a drag is still under way.
  claim if session.has_begun and session.current.is_locked() {
    guess.markers == session.current.markers
  }

  claim if session.has_begun and result.lighting is :dark(shown, _) { shown == guess.markers }

  // A volley in the dark can't be studied while it stands still. Nothing else hides the balls.
  claim result.shows_balls
    == (not session.is_guessing
      or (playback.is_running and sheets.shown is none and not aiming.is_active))

  if not session.has_begun { return demo.scene_at(welcome.time) }
  if aiming.is_active { return scene.while_aiming(aiming.current, guess.markers) }
  lighting: Lighting = if session.current.is_locked() {
    :lit(answer.pairs, answer.light, answer.singled_out)
  } else {
    :dark(guess.markers, guess.selected)
  }

  Scene {
    shots: playback.shots,
    first_own: playback.first_own,
    replays: playback.replays,
    time: playback.time,
    lighting,
    shows_balls: session.current.is_locked() or playback.is_flying,
    aimed: playback.lone_ball,
  }
}
