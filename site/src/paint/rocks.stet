// The real asteroids, once the lights are on.
import browser
import math { tau }
import random { Rng }
import ../rules/pairing { Pair }
import ../rules/range { Mass }
import ../rules/vector { Vector }
import ./brush { Brush, Ink }

const corners = 13

// `light` goes from 0, where the rock can't be seen, to 1.
pub fn paint_rock(brush: Brush, rock: Mass, light: F64) {
  brush.glow(rock.center(), brush.pixels(rock.radius() * 2.8), :real, 0.3 * light)
  brush.around(rock.center(), pen => {
    // The shape comes from the rock's own numbers, so it's the same in every frame.
    var rng = random.stream(rock.x, rock.y)
    pen.global_alpha = light
    paint_body(pen, rock.radius(), edit rng)
    pen.clip()
    for crater in 0..6 { paint_crater(pen, rock.radius(), F64(crater), edit rng) }
  })
}

fn paint_body(pen: CanvasRenderingContext2D, radius: F64, edit rng: Rng) {
  pen.begin_path()
  for corner in 0..corners {
    angle = (F64(corner) + rng.float() * 0.5) / F64(corners) * tau
    reach = radius * (0.86 + rng.float() * 0.2)
    pen.line_to(reach * angle.cos(), reach * angle.sin())
  }

  pen.close_path()
  shade = pen.create_radial_gradient(-radius * 0.5, -radius * 0.4, 0, 0, 0, radius * 1.3)
  shade.add_color_stop(0, "#c9b08d")
  shade.add_color_stop(0.5, "#6f5d55")
  shade.add_color_stop(1, "#221d2e")
  pen.fill_style = shade
  pen.fill()
  pen.stroke_style = Ink.real.at(0.55)
  pen.line_width = 1.2
  pen.stroke()
}

fn paint_crater(pen: CanvasRenderingContext2D, radius: F64, number: F64, edit rng: Rng) {
  angle = number * 1.05 + rng.float() * 0.5
  (out, size) = (radius * (0.4 + rng.float() * 0.4), radius * (0.08 + rng.float() * 0.13))
  pen.begin_path()
  pen.arc(out * angle.cos(), out * angle.sin(), size, 0, tau)
  pen.fill_style = "rgb(24 18 30 / 0.38)"
  pen.fill()
}

// Joins a marker to the asteroid that it was paired with, and gives that one's weight.
pub fn paint_pairing(brush: Brush, pair: Pair, light: F64) {
  (rock, marker) = (pair.asteroid, pair.marker)
  brush.line([marker.center(), rock.center()], Ink.white.at(0.7 * light), width: 1.5, dash: 3.0)
  brush.label(weight_spot(brush, pair), "{rock.weight} Mt", :real, light)
}

// An asteroid's weight stands on the side that's away from its marker.
pub fn weight_spot(brush: Brush, pair: Pair) -> Vector {
  rock = pair.asteroid
  side = if pair.marker.y > rock.y { -1.0 } else { 1.0 }
  rock.center() + Vector { y: side * (rock.radius() + brush.label_gap()) }
}
