// One whole frame of the picture.
import ../rules/aim { Aim }
import ../rules/flight { Flight, Shot, fly }
import ../rules/pairing { Pair }
import ../rules/range { Mass }
import ../rules/replay { Replay }
import ../rules/vector { Vector }
import ./backdrop
import ./balls
import ./brush { Brush, Ink }
import ./machine
import ./markers
import ./numbers
import ./rocks
import ./spacing { Obstacle }
import ./trails

// While the range is dark, a scene has no asteroids in it, so nothing that's painted can give one
// away but the balls.
pub type Lighting =
  | dark(guess: List<Mass>, selected: Int?)
  | lit(pairs: List<Pair>, light: F64, singled_out: Int?)

// `time` is how far the volley has got, in ticks. `shows_balls` covers all that goes with them too:
// their glow, their rings and the machine's flash.
pub data Scene {
  shots: List<Shot>,
  replays: List<Replay>,
  time: F64,
  lighting: Lighting,
  shows_balls: Bool,
  aimed: Aim? = none,
  guide: Flight? = none,
}

// This is given no round, so it can't tell the player anything about one.
pub fn while_aiming(ball: Aim, guess: [Mass]) -> Scene {
  claim result.guide is some(guide) and identical(guide, fly(ball.shot(), guess))
  claim result.replays.is_empty() and result.lighting is :dark(_, _) and not result.shows_balls

  Scene {
    shots: [],
    replays: [],
    time: 0.0,
    lighting: :dark(guess, none),
    shows_balls: false,
    aimed: ball,
    guide: fly(ball.shot(), guess),
  }
}

pub fn paint(brush: Brush, scene: Scene) {
  // In the dark, no trail is painted and no rock.
  claim if scene.lighting is :dark(_, _) {
    trails.paint_trails never called
      and numbers.paint_numbers never called
      and rocks.paint_rock never called
      and rocks.paint_pairing never called
  }

  // Once the lights are on, every asteroid is.
  claim if scene.lighting is :lit(pairs, light, _) {
    every pair in pairs { rocks.paint_rock(rock: pair.asteroid, light: light) called }
  }

  claim if scene.shows_balls {
    balls.paint_balls(replays: scene.replays, time: scene.time) called
  } else {
    balls.paint_balls never called and balls.paint_ghosts never called
  }

  // The rings fly with the balls, unless it's dark and there's no marker to pull them.
  claim if scene.shows_balls {
    balls.paint_ghosts(replays: scene.replays, time: scene.time) called
      or (scene.lighting is :dark(guess, _) and guess.is_empty())
  }

  backdrop.paint_stars(brush)
  backdrop.paint_fairway(brush)
  machine.paint_machine(brush, scene.shots, scene.aimed, scene.time, shows_flash: scene.shows_balls)
  match scene.lighting {
    :dark(guess, selected) => paint_dark(brush, scene, guess, selected)
    :lit(pairs, light, singled_out) => paint_lit(brush, scene, pairs, light, singled_out)
  }

  if scene.shows_balls { balls.paint_balls(brush, scene.replays, scene.time) }
}

fn paint_dark(brush: Brush, scene: Scene, guess: [Mass], selected: Int?) {
  backdrop.paint_grid(brush, guess)
  if scene.guide is some(guide) {
    brush.line(guide.points, Ink.guess.at(1.0), width: 2.0, dash: 6.0)
  }

  markers.paint_markers(brush, guess, selected)
  if scene.shows_balls and not guess.is_empty() {
    balls.paint_ghosts(brush, scene.replays, scene.time)
  }
}

fn paint_lit(brush: Brush, scene: Scene, pairs: [Pair], light: F64, singled_out: Int?) {
  backdrop.paint_grid(brush, pairs.map(pair => between(pair, light)))
  for pair in pairs { rocks.paint_rock(brush, pair.asteroid, light) }
  trails.paint_trails(brush, scene.replays, scene.time, singled_out)
  for index, pair in pairs {
    rocks.paint_pairing(brush, pair, light)
    markers.paint_marker(brush, index, pair.marker)
  }

  words = other_words(brush, pairs)
  numbers.paint_numbers(brush, scene.replays, scene.time, singled_out, words)
  if scene.shows_balls { balls.paint_ghosts(brush, scene.replays, scene.time) }
}

// The signs, letters and weights, with about the pixels that they take up.
fn other_words(brush: Brush, pairs: [Pair]) -> List<Obstacle> {
  signs = List.filled_by(8, index => (backdrop.sign_spot(brush, (index + 1) * 100), 22.0))
  letters = pairs.map(pair => (pair.marker.center(), 12.0))
  weights = pairs.map(pair => (rocks.weight_spot(brush, pair), 40.0))
  (signs + letters + weights).map(((point, width)) => {
    size = Vector { x: width, y: 12.0 }
    Obstacle { center: brush.camera.place_words(point, size), size }
  })
}

// As the lights come up, the dent in the grid slides from the marker to the asteroid.
fn between(pair: Pair, share: F64) -> Mass {
  (from, to) = (pair.marker, pair.asteroid)
  Mass {
    x: mix(from.x, to.x, share),
    y: mix(from.y, to.y, share),
    weight: mix(from.weight, to.weight, share),
  }
}

fn mix(from: Int, to: Int, share: F64) -> Int { from + (F64(to - from) * share).to_int_clamped() }
