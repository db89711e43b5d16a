// Simple shapes. Positions are on the range, but sizes are in pixels, so that lines and words stay
// easy to see on a small screen.
import browser
import math { pi, tau }
import ../rules/flight { Owner }
import ../rules/vector { Vector }
import ./camera { Camera }
import ./lettering { Lettering }

pub table Ink | rgb: Str {
  real        | "255 205 92"
  own         | "190 150 255"
  guess       | "92 214 255"
  parting     | "255 106 170"
  turf        | "96 232 176"
  white       | "255 255 255"
  night       | "7 9 24"
}

pub fn Ink.at(self, opacity: F64) -> Text { "rgb({@rgb} / {opacity.to_fixed(3)})" }

pub table shot_ink(owner: Owner) -> Ink {
  :machine => :real
  :player  => :own
}

pub data Brush { pen: CanvasRenderingContext2D, camera: Camera }

pub fn Brush.pixels(self, yards: F64) -> F64 { yards * @camera.scale() }

pub fn Brush.disc(self, center: Vector, radius: F64, color: Str) {
  @trace_circle(center, radius)
  @pen.fill_style = color
  @pen.fill()
}

pub fn Brush.circle(
  self,
  center: Vector,
  radius: F64,
  color: Str,
  width: F64 = 1.5,
  dash: F64 = 0.0,
) {
  @trace_circle(center, radius)
  @stroke(color, width, dash)
}

// A square on its corner, which reaches `radius` from its center.
pub fn Brush.diamond(self, center: Vector, radius: F64, color: Str) {
  reach = radius / @camera.scale()
  (along, across) = (Vector { x: reach }, Vector { y: reach })
  @polygon([center + along, center + across, center - along, center - across], color)
}

// A light that's brightest at its center, and fades to nothing at `radius`.
pub fn Brush.glow(self, center: Vector, radius: F64, ink: Ink, opacity: F64) {
  at = @camera.to_screen(center)
  light = @pen.create_radial_gradient(at.x, at.y, 0, at.x, at.y, radius)
  light.add_color_stop(0, ink.at(opacity))
  light.add_color_stop(0.35, ink.at(opacity * 0.3))
  light.add_color_stop(1, ink.at(0.0))
  @trace_circle(center, radius)
  @pen.fill_style = light
  @pen.fill()
}

pub fn Brush.line(self, points: [Vector], color: Str, width: F64 = 1.0, dash: F64 = 0.0) {
  @trace(points)
  @stroke(color, width, dash)
}

pub fn Brush.polygon(self, points: [Vector], color: Str) {
  @trace(points)
  @pen.fill_style = color
  @pen.fill()
}

pub fn Brush.label(self, center: Vector, text: Str, ink: Ink, opacity: F64, size: Int = 12) {
  @pen.font = "600 {size}px system-ui, sans-serif"
  at = @camera.place_words(center, Vector { x: @pen.measure_text(text).width, y: F64(size) })
  @pen.text_align = :center
  @pen.text_baseline = :middle

  // A dark edge keeps the words legible where a trail runs under them.
  @pen.stroke_style = Ink.night.at(0.8 * opacity)
  @pen.line_width = 4
  @pen.fill_style = ink.at(opacity)
  Lettering.write(@pen, text, at)
}

// How many yards across the range a short label's center has to be from what it stands beside.
pub fn Brush.label_gap(self) -> F64 {
  (if @camera.is_upright() { 26.0 } else { 13.0 }) / @camera.scale()
}

// Lets `paint` use the pen directly, in yards from `origin` and with x running down the range.
pub fn Brush.around(self, origin: Vector, paint: fn(CanvasRenderingContext2D)) {
  at = @camera.to_screen(origin)
  @pen.save()
  @pen.translate(at.x, at.y)
  @pen.scale(@camera.scale(), @camera.scale())
  if @camera.is_upright() { @pen.rotate(-pi / 2.0) }
  paint(@pen)
  @pen.restore()
}

fn Brush.trace(self, points: [Vector]) {
  @pen.begin_path()
  for point in points {
    at = @camera.to_screen(point)
    @pen.line_to(at.x, at.y)
  }
}

fn Brush.trace_circle(self, center: Vector, radius: F64) {
  at = @camera.to_screen(center)
  @pen.begin_path()
  @pen.arc(at.x, at.y, radius, 0, tau)
}

fn Brush.stroke(self, color: Str, width: F64, dash: F64) {
  @pen.stroke_style = color
  @pen.line_width = width
  @pen.line_join = :round
  @pen.set_line_dash([dash, dash])
  @pen.stroke()
  @pen.set_line_dash([0.0, 0.0])
}
