// The panel beside the range once a guess has been locked in.
import icons { Icon }
import ../rules/course
import ../rules/pairing { Pair }
import ../rules/scoring { Points, grade_of }
import ../state/answer
import ../state/flights
import ../state/moves
import ../state/playback
import ../state/session
import ../words
import ./own_balls { OwnBalls }
import ./slider { Slider }

pub view Review(score: Points) {
  live grade = grade_of(score)

  <hgroup id="verdict" class="verdict" tabindex="-1">
    <p class="eyebrow">"Hole {session.hole} of {course.hole_count}"</p>
    <h2 class="grade-{@grade.name}">{words.result(@grade)}</h2>
    <p class="points">"{score} of 100 points"</p>
  </hgroup>
  <ul class="markers pairs">
    for index, pair in answer.pairs key index { <PairCard index={index} pair={pair}/> }
  </ul>
  <ReplayControls/>
  <Shots/>
  <OwnBalls/>
  <button class="hit onward" on.click={moves.go_on()}>
    if session.current.is_over() { "See my scorecard" } else { "Next hole" }
    <Icon name={icons.arrow_right}/>
  </button>
}

view PairCard(index: Int, pair: Pair) {
  <li>
    <span class="letter">{words.letter(index)}</span>
    <span>{words.miss(pair)}</span>
    <span class="earned">"{pair.points()} " <small>"points"</small></span>
    <span class="place">{words.weights(pair)}</span>
  </li>
}

view ReplayControls() {
  live label = if playback.is_running { "Pause the replay" } else { "Play the replay" }

  <div class="replay">
    <button class="icon" aria-label={@label} on.click={playback.toggle()}>
      <Icon name={if playback.is_running { icons.pause } else { icons.play }}/>
    </button>
    <Slider
      aria-label="Replay position"
      min="0"
      max="100"
      step="0.5"
      number={playback.percent}
      on.set={playback.seek(value)}
    />
  </div>
  <p class="legend">
    <span class="real">"Real"</span>
    <span class="guessed">"Your guess"</span>
    <span class="parting">"They part"</span>
  </p>
}

view Shots() {
  <div class="shots" role="group" aria-label="Pick out one shot">
    for index, replay in flights.replays key index {
      is_own = replay.owner == :player
      <button
        class="plain"
        class.own={is_own}
        class.parted={replay.parting is not none}
        aria-pressed={answer.singled_out == index}
        on.click={answer.toggle_shot(index)}
      >
        <b>
          "{index + 1} " if is_own { "Yours " }
        </b>
        if replay.parting_yards() is some(yards) { "Parts at {yards} yd" } else { "Stays together" }
      </button>
    }
  </div>
}
