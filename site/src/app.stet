// Find the Dark Asteroid: watch golf balls curve through empty space, and mark what bent them.
import widgets/dialog
import widgets/toasts
import widgets/tooltips
import ./state/session
import ./state/sheets
import ./views/guessing { Guessing }
import ./views/intro { Intro }
import ./views/review { Review }
import ./views/scorecard { ScoreStrip, Scorecard }
import ./views/stage { Stage }

view Page() {
  <div class="game dark">
    <header>
      <h1>"Find the " <em>"Dark Asteroid"</em></h1>
      if session.has_begun { <ScoreStrip/> }
    </header>
    <main>
      <Stage/>
      <section class="panel" aria-label="Controls">
        if not session.has_begun {
          <Intro/>
        } else if session.current.hole_score() is some(score) {
          <Review score={score}/>
        } else {
          <Guessing/>
        }
      </section>
    </main>
    if sheets.shown == :scorecard { <Scorecard/> }
    <dialog.ConfirmDialog/>
    <toasts.ToastList/>
    <tooltips.Tooltips/>
  </div>
}
