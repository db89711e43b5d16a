// The aims of the balls that the player has hit on this hole, by their shots' numbers.
import ../state/session
import ../words

pub view OwnBalls() {
  if not session.current.own_balls.is_empty() {
    <ul class="own-balls" aria-label="Your own balls">
      for index, ball in session.current.own_balls key index {
        <li><b>"{session.round.shots.size + index + 1} "</b>{words.launch(ball)}</li>
      }
    </ul>
  }
}
