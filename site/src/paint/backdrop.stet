// The stars, and the range that hangs in front of them.
import browser
import random
import ../rules/range { Mass }
import ../rules/vector { Vector }
import ./brush { Brush, Ink }

const length = F64(range.length)
const width = F64(range.width)
const grid_gap = 50
const stripe_length = 100

// There's a flag and a sign wherever two stripes meet.
const yardages = List.filled_by(range.length / stripe_length - 1, at => (at + 1) * stripe_length)

// A star's position is a share of the canvas's width and height.
data Star { x: F64, y: F64, size: F64, opacity: F64 }

const stars = scatter_stars()

fn scatter_stars() -> List<Star> {
  var rng = random.new(1)
  List.filled_by(220, _ => {
    size = 0.7 + rng.float() * rng.float() * 1.3
    Star { x: rng.float(), y: rng.float(), size, opacity: 0.3 + rng.float() * 0.5 }
  })
}

pub fn paint_stars(brush: Brush) {
  (pen, camera) = (brush.pen, brush.camera)
  pen.fill_style = "#cdd8ff"
  for star in stars {
    pen.global_alpha = star.opacity
    pen.fill_rect(star.x * camera.width, star.y * camera.height, star.size, star.size)
  }

  pen.global_alpha = 1
}

// The fairway is mown in stripes of a hundred yards.
pub fn paint_fairway(brush: Brush) {
  paint_stripe(brush, 0)
  for yards in yardages {
    paint_stripe(brush, yards)
    paint_yardage(brush, yards)
  }

  brush.line(outline(0.0, length), Ink.turf.at(0.08), width: 6.0)
  brush.line(outline(0.0, length), Ink.turf.at(0.5))
}

fn paint_stripe(brush: Brush, from: Int) {
  shade = if from % 200 == 0 { 0.05 } else { 0.022 }
  brush.polygon(outline(F64(from), F64(from + stripe_length)), Ink.turf.at(shade))
}

// The flag is on one side of the range, and the sign on the other.
fn paint_yardage(brush: Brush, yards: Int) {
  x = F64(yards)
  brush.line([Vector { x }, Vector { x, y: -26.0 }], Ink.white.at(0.55), width: 1.2)
  flag = [Vector { x, y: -26.0 }, Vector { x: x + 15.0, y: -20.5 }, Vector { x, y: -15.0 }]
  brush.polygon(flag, if yards % 200 == 0 { Ink.turf.at(0.8) } else { Ink.white.at(0.7) })
  brush.label(sign_spot(brush, yards), "{yards}", :turf, 0.75, size: 10)
}

pub fn sign_spots(brush: Brush) -> List<Vector> { yardages.map(yards => sign_spot(brush, yards)) }

fn sign_spot(brush: Brush, yards: Int) -> Vector {
  Vector { x: F64(yards), y: width + brush.label_gap() * 0.7 + 4.0 }
}

fn outline(from: F64, to: F64) -> [Vector; 5] {
  start = Vector { x: from }
  [start, Vector { x: to }, Vector { x: to, y: width }, Vector { x: from, y: width }, start]
}

// The grid sags toward the given masses, like a sheet with weights on it.
pub fn paint_grid(brush: Brush, masses: [Mass]) {
  for x in grid_gap..range.length by grid_gap {
    paint_grid_line(brush, Vector { x: F64(x) }, Vector { x: F64(x), y: width }, masses)
  }

  for y in grid_gap..range.width by grid_gap {
    paint_grid_line(brush, Vector { y: F64(y) }, Vector { x: length, y: F64(y) }, masses)
  }
}

fn paint_grid_line(brush: Brush, from: Vector, to: Vector, masses: [Mass]) {
  pieces = if masses.is_empty() { 1 } else { 60 }
  points = List.filled_by(pieces + 1, at => sagged(from.toward(to, F64(at) / F64(pieces)), masses))
  brush.line(points, Ink.turf.at(0.13))
}

fn sagged(point: Vector, masses: [Mass]) -> Vector {
  var shift = Vector {}
  for mass in masses {
    offset = mass.center() - point
    shift += offset * (F64(mass.weight) * 70.0 / (offset.dot(offset) + 9000.0))
  }

  // The sheet is pinned along the edges of the range.
  from_edge = min(min(point.x, length - point.x), min(point.y, width - point.y))
  point + shift * min(from_edge / 90.0, 1.0)
}
