// Find the Dark Asteroid: watch golf balls curve through empty space, and mark what bent them.
import ./state/session
import ./views/guessing { Guessing }
import ./views/review { Review }
import ./views/stage { Stage }

view Page() {
  <div class="game dark">
    <header>
      <h1>"Find the " <em>"Dark Asteroid"</em></h1>
    </header>
    <main>
      <Stage/>
      <section class="panel" aria-label="Controls">
        if session.current.hole_score() is some(score) {
          <Review score={score}/>
        } else {
          <Guessing/>
        }
      </section>
    </main>
  </div>
}
