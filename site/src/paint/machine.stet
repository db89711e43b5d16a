// The machine that hits the balls, on its rail behind the tee line.
import browser
import math { tau }
import ../rules/aim { Aim, rail_x }
import ../rules/range
import ../rules/vector { Vector }
import ../rules/volley { Volley, machine_at }
import ./brush { Brush, Ink }

// The machine stands just as the player has set it.
pub fn paint_aimed(brush: Brush, ball: Aim) {
  paint_rail(brush)
  paint_at(brush, F64(ball.tee), turn: F64(ball.angle).to_radians(), kick: 0.0)
}

// The machine slides from tee to tee. If the player has turned it, that lasts until it has hit.
pub fn paint_hitting(brush: Brush, volley: Volley, shows_flash: Bool) {
  paint_rail(brush)

  // This is 1 at the moment of a hit, and dies away after it.
  var kick = 0.0
  for index, shot in volley.shots {
    age = volley.age_of(index)
    if 0.0 <= age < 16.0 {
      kick = 1.0 - age / 16.0
      if shows_flash {
        brush.glow(shot.start(), brush.pixels(60.0), :real, kick * 0.8)
      }
    }
  }

  straightened = (volley.age_of(0) / 30.0).clamp(0.0, 1.0)
  turn = F64(volley.aimed?.angle else 0).to_radians() * (1.0 - straightened)
  across = machine_at(volley.shots, volley.time, stood_at: volley.aimed?.tee)
  paint_at(brush, across, turn: turn, kick: kick)
}

fn paint_rail(brush: Brush) {
  rail = [Vector { x: rail_x, y: 8.0 }, Vector { x: rail_x, y: F64(range.width) - 8.0 }]
  brush.line(rail, "#232a4d", width: brush.pixels(9.0))
  brush.line(rail, "#59649c", width: brush.pixels(5.0), dash: 2.0)
}

fn paint_at(brush: Brush, across: F64, turn: F64, kick: F64) {
  brush.around(Vector { x: rail_x, y: across }, pen => paint_body(pen, kick, turn))
}

fn paint_body(pen: CanvasRenderingContext2D, kick: F64, turn: F64) {
  recoil = kick * 8.0
  paint_block(pen, -12.0, 24.0, 58.0, "#39426f")

  // The barrel swings about its muzzle, which stays on the tee.
  pen.save()
  pen.translate(-rail_x, 0)
  pen.rotate(turn)
  pen.translate(rail_x, 0)
  paint_block(pen, 4.0 - recoil, 30.0, 13.0, "#8d98c9")
  paint_block(pen, 29.0 - recoil, 7.0, 19.0, Ink.real.at(1.0))
  pen.restore()
  paint_block(pen, -20.0, 36.0, 38.0, "#d5dbf5")
  paint_dot(pen, -2.0, 0.0, 13.5, "#151a38")

  // The hopper is full of balls.
  for (x, y) in [(-7.0, -4.5), (-6.0, 5.0), (2.0, -5.5), (3.5, 4.0)] {
    paint_dot(pen, x, y, 3.8, Ink.real.at(0.95))
  }
}

// A rounded block that's centered on the line of the barrel.
fn paint_block(pen: CanvasRenderingContext2D, x: F64, length: F64, width: F64, color: Str) {
  pen.fill_style = color
  pen.begin_path()
  pen.round_rect(x, -width / 2.0, length, width, min(length, width) / 3.5)
  pen.fill()
}

fn paint_dot(pen: CanvasRenderingContext2D, x: F64, y: F64, radius: F64, color: Str) {
  pen.fill_style = color
  pen.begin_path()
  pen.arc(x, y, radius, 0, tau)
  pen.fill()
}
