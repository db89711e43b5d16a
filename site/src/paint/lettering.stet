// Where words go onto the canvas. It's a port so that a test can read them.
import browser
import ../rules/vector { Vector }

pub port Lettering {
  // `at` is in pixels. The pen's stroke is the words' edge, and its fill is their color.
  write(pen: CanvasRenderingContext2D, text: Str, at: Vector)
}

pub data CanvasLettering {}

pub CanvasLettering is Lettering {
  fn write(self, pen: CanvasRenderingContext2D, text: Str, at: Vector) {
    pen.stroke_text(text, at.x, at.y)
    pen.fill_text(text, at.x, at.y)
  }
}
