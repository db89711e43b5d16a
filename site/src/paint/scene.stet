// One whole frame of the picture.
import ../rules/aim { Aim }
import ../rules/flight { Flight, fly }
import ../rules/pairing { Pair }
import ../rules/range { Mass }
import ../rules/vector { Vector }
import ../rules/volley { Volley }
import ./backdrop
import ./balls
import ./brush { Brush, Ink }
import ./machine
import ./markers
import ./numbers
import ./rocks
import ./spacing { Obstacle }
import ./trails

// While the range is dark, a scene has no asteroids in it, so nothing that's painted can give one
// away but the balls.
pub type Lighting =
  | dark(guess: List<Mass>, selected: Int?)
  | lit(pairs: List<Pair>, light: F64, singled_out: Int?)

// `shows_balls` covers all that goes with them: their glow, their rings and the machine's flash.
pub type Scene =
  | aiming(ball: Aim, guess: List<Mass>, guide: Flight)
  | watching(volley: Volley, lighting: Lighting, shows_balls: Bool)

// This is given no round, so it can't tell the player anything about one.
pub fn while_aiming(ball: Aim, guess: [Mass]) -> Scene {
  claim result is :aiming(aimed, shown, guide)
    and aimed == ball
    and shown == guess
    and identical(guide, fly(ball.shot(), guess))

  :aiming(ball, guess, fly(ball.shot(), guess))
}

pub fn paint(brush: Brush, scene: Scene) {
  // Once the lights are on, every asteroid is painted.
  claim if scene is :watching(_, :lit(pairs, light, _), _) {
    every pair in pairs { rocks.paint_rock(rock: pair.asteroid, light: light) called }
  }

  // Until then, and while aiming, no trail is and no rock.
  claim if scene is not :watching(_, :lit(_, _, _), _) {
    trails.paint_trails never called
      and numbers.paint_numbers never called
      and rocks.paint_rock never called
      and rocks.paint_pairing never called
  }

  claim if scene is :watching(volley, _, true) {
    balls.paint_balls(volley: volley) called
  } else {
    balls.paint_balls never called and balls.paint_rings never called
  }

  // The rings fly with the balls, unless it's dark and there's no marker to pull them.
  claim if scene is :watching(volley, lighting, true) {
    balls.paint_rings(volley: volley) called or (lighting is :dark(guess, _) and guess.is_empty())
  }

  backdrop.paint_stars(brush)
  backdrop.paint_fairway(brush)
  match scene {
    :aiming(ball, guess, guide) => paint_aiming(brush, ball, guess, guide)
    :watching(volley, lighting, shows_balls) => paint_watching(brush, volley, lighting, shows_balls)
  }
}

fn paint_aiming(brush: Brush, ball: Aim, guess: [Mass], guide: Flight) {
  machine.paint_aimed(brush, ball)
  backdrop.paint_grid(brush, guess)
  brush.line(guide.points, Ink.guess.at(1.0), width: 2.0, dash: 6.0)
  markers.paint_markers(brush, guess, none)
}

fn paint_watching(brush: Brush, volley: Volley, lighting: Lighting, shows_balls: Bool) {
  machine.paint_hitting(brush, volley, shows_flash: shows_balls)
  match lighting {
    :dark(guess, selected) => {
      backdrop.paint_grid(brush, guess)
      markers.paint_markers(brush, guess, selected)
    }
    :lit(pairs, light, singled_out) => paint_lit(brush, volley, pairs, light, singled_out)
  }

  if not shows_balls { return }
  if lighting is not :dark([], _) { balls.paint_rings(brush, volley) }
  balls.paint_balls(brush, volley)
}

fn paint_lit(brush: Brush, volley: Volley, pairs: [Pair], light: F64, singled_out: Int?) {
  backdrop.paint_grid(brush, pairs.map(pair => between(pair, light)))
  for pair in pairs { rocks.paint_rock(brush, pair.asteroid, light) }
  trails.paint_trails(brush, volley, singled_out)
  for index, pair in pairs {
    rocks.paint_pairing(brush, pair, light)
    markers.paint_marker(brush, index, pair.marker)
  }

  numbers.paint_numbers(brush, volley, singled_out, words_to_avoid(brush, pairs))
}

// These are about how many pixels "800", "A" and "85 Mt" take up, each at its own size of type.
const sign_width = 22.0
const letter_width = 12.0
const weight_width = 40.0
const word_height = 12.0

// The signs, letters and weights, which a shot's number mustn't be moved onto.
fn words_to_avoid(brush: Brush, pairs: [Pair]) -> List<Obstacle> {
  signs = backdrop.sign_spots(brush).map(spot => (spot, sign_width))
  letters = pairs.map(pair => (pair.marker.center(), letter_width))
  weights = pairs.map(pair => (rocks.weight_spot(brush, pair), weight_width))
  (signs + letters + weights).map(((point, width)) => {
    size = Vector { x: width, y: word_height }
    Obstacle { center: brush.camera.place_words(point, size), size }
  })
}

// As the lights come up, the dent in the grid slides from the marker to the asteroid.
fn between(pair: Pair, share: F64) -> Mass {
  (from, to) = (pair.marker, pair.asteroid)
  Mass {
    x: mix(from.x, to.x, share),
    y: mix(from.y, to.y, share),
    weight: mix(from.weight, to.weight, share),
  }
}

fn mix(from: Int, to: Int, share: F64) -> Int { from + (F64(to - from) * share).to_int_clamped() }
