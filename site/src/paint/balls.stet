// The balls in flight, and their rings. Each is drawn only where it is now, so it leaves no trail.
import ../rules/flight { Flight }
import ../rules/replay { Replay }
import ../rules/volley { Volley, ball_at, brightness }
import ./brush { Brush, Ink, shot_ink }

pub fn paint_rings(brush: Brush, volley: Volley) {
  for index, replay in volley.replays { paint_ring(brush, replay, volley.age_of(index)) }
}

pub fn paint_balls(brush: Brush, volley: Volley) {
  for index, replay in volley.replays {
    paint_ball(brush, replay.real, volley.age_of(index), shot_ink(replay.owner))
  }
}

fn ball_radius(brush: Brush) -> F64 { max(brush.pixels(5.0), 3.5) }

// The player's balls differ in shape as well as in color.
fn paint_ball(brush: Brush, flight: Flight, age: F64, ink: Ink) {
  light = brightness(flight, age)
  if light == 0.0 { return }
  (center, radius) = (ball_at(flight, age), ball_radius(brush))
  brush.glow(center, radius * 6.0, ink, light * 0.9)
  if ink == :own {
    brush.diamond(center, radius * 1.6, ink.at(light))
  } else {
    brush.disc(center, radius, ink.at(light))
  }

  brush.disc(center, radius * 0.65, Ink.white.at(light))
}

// A ring follows the guessed flight, and fits round its ball. A pink tether always joins the two,
// parted or not, but is too short to see while they're together.
fn paint_ring(brush: Brush, replay: Replay, age: F64) {
  light = brightness(replay.guessed, age)
  if light == 0.0 { return }
  (center, radius) = (ball_at(replay.guessed, age), ball_radius(brush))
  tether = Ink.parting.at(0.6 * min(light, brightness(replay.real, age)))
  brush.line([center, ball_at(replay.real, age)], tether, width: 1.5)
  brush.glow(center, radius * 4.0, :guess, light * 0.4)
  brush.circle(center, radius * 1.3 + 3.5, Ink.guess.at(light), width: 2.0)
}
