// Find the Dark Asteroid: watch golf balls curve through empty space, and mark what bent them.
import icons { Icon }
import widgets/dialog
import widgets/toasts
import widgets/tooltips
import ./paint/balls
import ./paint/lettering { CanvasLettering, Lettering }
import ./paint/numbers
import ./paint/rocks
import ./paint/scene
import ./paint/trails
import ./rules/rings
import ./state/copier { BrowserCopier, Copier }
import ./state/courses
import ./state/flights
import ./state/gesture
import ./state/moves
import ./state/playback
import ./state/ring_count
import ./state/session
import ./state/sheets
import ./state/sounds
import ./state/speaker { Speaker, WebAudio }
import ./views/guessing { Guessing }
import ./views/help { Help }
import ./views/intro { Intro }
import ./views/keys
import ./views/review { Review }
import ./views/scorecard { ScoreStrip, Scorecard }
import ./views/stage { Stage }

// Whatever the page paints goes by way of these two, whose claims say what may be seen and when.
claim never uses balls.paint_balls except [scene.paint]
claim never uses balls.paint_rings except [scene.paint]
claim never uses trails.paint_trails except [scene.paint]
claim never uses numbers.paint_numbers except [scene.paint]
claim never uses rocks.paint_rock except [scene.paint]
claim never uses scene.paint except [stage.animate]

// The audio is reached only by way of these, which ask whether the sound is on.
claim never uses Speaker.play except [sounds.sound]
claim never uses Speaker.wake except [sounds.wake]
claim never uses Speaker.is_awake except [sounds.can_play]

// Only this replaces a card, and it has to ask for consent.
claim never uses session.start except [courses.leave_for]

// Only these set the balls off: a volley that has been counted, and the replay.
claim never uses playback.play except [playback.hit, playback.replay]

// A volley's shots are chosen only as the clock starts, and let go only as it stops.
claim never uses flights.begin_volley except [playback.hit]
claim never uses flights.end_volley except [playback.finish]

// Only the clock has the rings counted, as it ends a volley. No press or drag can.
claim never uses rings.count_rings except [ring_count.count_paid_rings]
claim never uses ring_count.count_paid_rings except [ring_count.record]
claim never uses ring_count.record except [playback.land]
claim never uses playback.land except [playback.advance]

with Speaker = WebAudio {}, Copier = BrowserCopier {}, Lettering = CanvasLettering {}

view Page() {
  <div class="game dark" on.keydown={keys.press(event)} on.mount={gesture.watch()}>
    <header>
      <h1>"Find the " <em>"Dark Asteroid"</em></h1>
      if session.has_begun { <ScoreStrip/> }
      <Tools/>
    </header>
    <main>
      <Stage/>
      <section class="panel" aria-label="Controls">
        if not session.has_begun {
          <Intro/>
        } else if session.current.hole_score() is some(score) {
          <Review score={score}/>
        } else {
          <Guessing/>
        }
      </section>
    </main>
    if sheets.shown == :scorecard { <Scorecard/> }
    if sheets.shown == :help { <Help/> }
    <dialog.ConfirmDialog/>
    <toasts.ToastList/>
    <tooltips.Tooltips/>
  </div>
}

view Tools() {
  live sound_label = if sounds.is_muted { "Turn the sound on" } else { "Turn the sound off" }

  <div class="tools">
    <button
      class="ghost icon"
      aria-label={@sound_label}
      data-tip={@sound_label}
      on.click={sounds.toggle_mute()}
    >
      <Icon name={if sounds.is_muted { icons.volume_x } else { icons.volume_2 }}/>
    </button>
    <button
      class="ghost icon"
      aria-label="How to play"
      data-tip="How to play"
      on.click={sheets.open(:help)}
    >
      <Icon name={icons.circle_question_mark}/>
    </button>
  </div>
}
