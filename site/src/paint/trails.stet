// The paths that the replay leaves, which show where each shot's two flights part company.
import ../rules/flight { Flight }
import ../rules/replay { Replay }
import ../rules/vector { Vector }
import ../rules/volley { Volley, ball_at }
import ./brush { Brush, Ink, shot_ink }

// A rung joins the two balls' positions at every this many ticks, once they've parted.
const rung_ticks = 6

// If one shot is singled out, the others are dimmed.
pub fn strength_of(index: Int, singled_out: Int?) -> F64 {
  if singled_out is none or singled_out == index { 1.0 } else { 0.15 }
}

pub fn paint_trails(brush: Brush, volley: Volley, singled_out: Int?) {
  for index, replay in volley.replays {
    age = volley.age_of(index)
    if age < 0.0 { continue }
    strength = strength_of(index, singled_out)
    ink = shot_ink(replay.owner)
    paint_rungs(brush, replay, age, strength)
    brush.line(flown(replay.real, age), ink.at(0.9 * strength), width: 2.5)
    brush.line(flown(replay.guessed, age), Ink.guess.at(strength), width: 2.0, dash: 6.0)
  }

  // The dots go on last, so that no later shot's trail hides one.
  for index, replay in volley.replays {
    paint_parting(brush, replay, volley.age_of(index), strength_of(index, singled_out))
  }
}

fn flown(flight: Flight, age: F64) -> List<Vector> {
  flight.points[..age.to_int_clamped(0, flight.last_tick()) + 1] + [ball_at(flight, age)]
}

fn paint_rungs(brush: Brush, replay: Replay, age: F64, strength: F64) {
  parting = replay.parting else return
  last = age.to_int_clamped(0, min(replay.real.last_tick(), replay.guessed.last_tick()))
  for tick in parting..last by rung_ticks {
    brush.line([replay.real.at(tick), replay.guessed.at(tick)], Ink.parting.at(0.36 * strength))
  }
}

fn paint_parting(brush: Brush, replay: Replay, age: F64, strength: F64) {
  parting = replay.parting else return
  if age < F64(parting) { return }
  point = replay.real.at(parting)

  // A ripple spreads out at the moment that they part.
  spread = min((age - F64(parting)) / 18.0, 1.0)
  brush.circle(point, 6.0 + spread * 26.0, Ink.parting.at((1.0 - spread) * strength), width: 2.0)
  brush.glow(point, 20.0, :parting, 0.7 * strength)
  brush.disc(point, 5.0, Ink.parting.at(strength))
}
