// How the page puts things into words.
import ./rules/pairing { Pair }
import ./rules/range { Mass }

pub fn letter(index: Int) -> Str { ["A", "B", "C"][index] }

// Left and right are as the machine sees them.
pub fn place(mass: Mass) -> Text {
  aside = mass.y - range.width / 2
  side = if aside == 0 { "center" } else if aside < 0 { "{-aside} left" } else { "{aside} right" }
  "{mass.x} yd out, {side}"
}

pub fn miss(pair: Pair) -> Text {
  if pair.yards_apart() == 0 { "Dead center" } else { "{pair.yards_apart()} yd off" }
}

pub fn weights(pair: Pair) -> Text {
  "Guessed {pair.marker.weight}, was {pair.asteroid.weight} Mt"
}

// A score as golfers write it, where E is even with par.
pub fn to_par(strokes: Int) -> Text {
  if strokes == 0 { "E" } else if strokes < 0 { "−{-strokes}" } else { "+{strokes}" }
}

expect [to_par(-3), to_par(0), to_par(2)] == ["−3", "E", "+2"]
expect place(Mass { x: 410, y: 280, weight: 50 }) == "410 yd out, 20 left"
expect place(Mass { x: 0, y: 600, weight: 50 }) == "0 yd out, 300 right"
