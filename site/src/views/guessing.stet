// The panel beside the range while the asteroids are hidden.
import icons { Icon }
import ../rules/course { asteroid_count }
import ../rules/game { volleys_allowed }
import ../state/moves
import ../state/session

pub view Guessing() {
  live hole = session.current.hole

  <hgroup>
    <p class="eyebrow">"Hole {@hole} of {course.hole_count}"</p>
    <h2>"Find {asteroid_count(@hole).with_noun("dark asteroid", "dark asteroids")}"</h2>
  </hgroup>
  <Volleys/>
}

view Volleys() {
  live left = session.current.volleys_left()

  <div class="volleys">
    <button class="hit" disabled={not moves.can_hit} on.click={moves.hit()}>
      <Icon name={icons.play}/>"Hit the balls"
    </button>
    <p>
      for index in 0..volleys_allowed(session.current.hole) {
        <span class="pip" class.spent={index >= @left}></span>
      }
      "{@left.with_noun("volley", "volleys")} left"
    </p>
  </div>
}
