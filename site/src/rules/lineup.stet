// Which of a hole's shots are hit, and in what order.
import ./aim { Aim }
import ./flight { Shot }

// The machine's shots and then the player's, or just the own ball that's at `index` in the game.
pub type Lineup = all(own_balls: List<Aim>) | alone(index: Int, ball: Aim)

pub fn Lineup.shots(self, machine_shots: [Shot]) -> List<Shot> {
  claim match self {
    :all(own_balls) => identical(result, machine_shots + own_balls.map(ball => ball.shot()))
    :alone(_, ball) => identical(result, [ball.shot()])
  }

  match self {
    :all(own_balls) => machine_shots + own_balls.map(ball => ball.shot())
    :alone(_, ball) => [ball.shot()]
  }
}
