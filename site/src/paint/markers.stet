// The player's markers.
import ../rules/grip
import ../rules/range { Mass }
import ../rules/vector { Vector }
import ../words
import ./brush { Brush, Ink }

pub fn paint_markers(brush: Brush, markers: [Mass], selected: Int?) {
  for index, marker in markers {
    paint_handles(brush, marker, if selected == index { 1.0 } else { 0.6 })
    paint_marker(brush, index, marker)
  }
}

// A marker's circle is as large as a rock of its weight would be.
pub fn paint_marker(brush: Brush, index: Int, marker: Mass) {
  (center, radius) = (marker.center(), brush.pixels(marker.radius()))
  brush.circle(center, radius, Ink.guess.at(1.0), width: 2.0)
  brush.label(center, words.letter(index), :white, 1.0, size: 14)
}

fn paint_handles(brush: Brush, marker: Mass, strength: F64) {
  (center, halo) = (marker.center(), grip.halo_radius(marker))
  brush.glow(center, brush.pixels(halo * 1.6), :guess, 0.22 * strength)
  brush.disc(center, brush.pixels(marker.radius()), Ink.guess.at(0.16))
  brush.circle(center, brush.pixels(halo), Ink.guess.at(0.7 * strength), width: 1.2, dash: 4.0)
  brush.disc(grip.knob(marker), 7.0, Ink.guess.at(strength))
  brush.disc(grip.knob(marker), 2.5, Ink.night.at(1.0))

  // The weight goes on whichever side has the more room.
  side = if marker.y < range.width / 2 { 1.0 } else { -1.0 }
  beside = center + Vector { y: side * (halo + brush.label_gap()) }
  brush.label(beside, "{marker.weight} Mt", :guess, strength)
}
