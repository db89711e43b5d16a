// How the page puts things into words.
import ./rules/range { Mass }

pub fn letter(index: Int) -> Str { ["A", "B", "C"][index] }

// Left and right are as the machine sees them.
pub fn place(mass: Mass) -> Text {
  aside = mass.y - range.width / 2
  side = if aside == 0 { "center" } else if aside < 0 { "{-aside} left" } else { "{aside} right" }
  "{mass.x} yd out, {side}"
}

expect place(Mass { x: 410, y: 280, weight: 50 }) == "410 yd out, 20 left"
expect place(Mass { x: 0, y: 600, weight: 50 }) == "0 yd out, 300 right"
