// How the page puts things into words.
import ./rules/aim { Aim }
import ./rules/course { hole_count }
import ./rules/game { Game }
import ./rules/pairing { Pair }
import ./rules/range { Mass }
import ./rules/rings { RingCount }
import ./rules/scoring { Grade, Points, grade_of, total_to_par }

pub fn letter(index: Int) -> Str { ["A", "B", "C"][index] }

// Left and right are as the machine sees them.
pub fn place(mass: Mass) -> Text {
  aside = mass.y - range.width / 2
  side = if aside == 0 { "center" } else if aside < 0 { "{-aside} left" } else { "{aside} right" }
  "{mass.x} yd out, {side}"
}

pub fn angle(degrees: Int) -> Text {
  if degrees == 0 {
    "straight"
  } else if degrees < 0 {
    "{-degrees}° left"
  } else {
    "{degrees}° right"
  }
}

pub fn launch(ball: Aim) -> Text { "Tee {ball.tee}, {angle(ball.angle)}, {ball.speed} yd/s" }

pub fn rings(count: RingCount) -> Text {
  "Rings that stayed on: {count.stayed_on} of {count.balls}"
}

// What a caddie would say to do next, while the asteroids are still dark.
pub fn advice(playing: Game, is_in_flight: Bool, is_aiming: Bool) -> Str {
  if is_aiming {
    "Drag the machine, and press the range to point it. The blue line feels only your markers."
  } else if is_in_flight and playing.markers.is_empty() {
    "Follow one ball. It turns toward an asteroid, and is fastest where it's nearest."
  } else if is_in_flight {
    "The blue rings feel only your markers. Drag and size a marker until the rings stay on the balls."
  } else if playing.volleys_used == 0 {
    "Hit the balls, and watch where they swerve. The machine repeats its shots in each volley."
  } else if playing.markers_left() > 0 {
    "Press the range where you think an asteroid is. Pull the marker's knob to set its weight."
  } else if playing.volleys_left() > 0 {
    "Hit the balls again, spend a volley on a ball of your own, or lock in. Volleys cost no points."
  } else {
    "That was the last volley. Make any last changes, and lock in your guess."
  }
}

pub fn miss(pair: Pair) -> Text {
  if pair.yards_apart() == 0 { "Dead center" } else { "{pair.yards_apart()} yd off" }
}

pub fn weights(pair: Pair) -> Text {
  "Guessed {pair.marker.weight}, was {pair.asteroid.weight} Mt"
}

// A score as golfers write it, where E is even with par.
pub fn to_par(strokes: Int) -> Text {
  if strokes == 0 { "E" } else if strokes < 0 { "−{-strokes}" } else { "+{strokes}" }
}

pub fn result(grade: Grade) -> Text {
  if grade == :par { grade.title } else { "{grade.title} {to_par(grade.to_par)}" }
}

pub fn standing(card: [Points]) -> Text {
  if card.is_empty() { return "No holes played yet" }
  strokes = total_to_par(card)
  score = if strokes == 0 {
    "Even par"
  } else if strokes < 0 {
    "{-strokes} under par"
  } else {
    "{strokes} over par"
  }

  if card.size == hole_count {
    "You finished {score.lower_ascii()}"
  } else {
    "{score} after {card.size.with_noun("hole", "holes")}"
  }
}

table emoji(grade: Grade) -> Str {
  :hole_in_one  => "🌟"
  :eagle        => "🟡"
  :birdie       => "🟢"
  :par          => "⚪"
  :bogey        => "🟣"
  :double_bogey => "⚫"
}

// A card to send to a friend, which gives away nothing about the holes.
pub fn boast(playing: Game) -> Text {
  title = "Find the Dark Asteroid, course {playing.course}"
  if playing.card.is_empty() { return title }
  marks = playing.card.map(points => Text(emoji(grade_of(points)))).join("")
  "{title}\n{marks} {to_par(total_to_par(playing.card))}"
}

expect standing([]) == "No holes played yet" and standing([60]) == "Even par after 1 hole"
expect standing([30, 0]) == "3 over par after 2 holes"
expect [to_par(-3), to_par(0), to_par(2)] == ["−3", "E", "+2"]
expect place(Mass { x: 410, y: 280, weight: 50 }) == "410 yd out, 20 left"
expect place(Mass { x: 0, y: 600, weight: 50 }) == "0 yd out, 300 right"
expect launch(Aim { tee: 50, angle: -30, speed: 300 }) == "Tee 50, 30° left, 300 yd/s"
