// Each shot's number in the replay, at its tee and at the dot where its flights part.
import ../rules/replay { Replay }
import ../rules/vector { Vector }
import ../rules/volley { Volley, launch_time }
import ./brush { Brush, Ink, shot_ink }
import ./spacing { Obstacle, Wish }
import ./trails

// `point` is what the number labels, and `since` is when it appears.
data Badge { index: Int, point: Vector, is_tee: Bool, since: F64 }

// Room is found for them all from the start, so none moves as the replay goes on.
pub fn paint_numbers(brush: Brush, volley: Volley, singled_out: Int?, words: [Obstacle]) {
  badges = badges_of(volley.replays)
  var shown = List<(Badge, Vector, Ink, F64)>()
  for at, found in spots_of(brush, badges, words) {
    badge = badges[at]
    if volley.time < badge.since { continue }
    spot = brush.camera.to_range(found else continue)
    ink = if badge.is_tee { shot_ink(volley.replays[badge.index].owner) } else { :parting }
    shown.push((badge, spot, ink, trails.strength_of(badge.index, singled_out)))
  }

  // A line leads from a number to what it labels, and passes under the others.
  for (badge, spot, ink, strength) in shown {
    brush.line([badge.point, spot], ink.at(strength), width: 1.5)
  }

  for (badge, spot, ink, strength) in shown {
    brush.disc(spot, 9.0, Ink.night.at(if badge.is_tee { 1.0 } else { strength }))
    brush.label(
      spot,
      "{badge.index + 1}",
      ink,
      strength,
      size: if badge.index < 9 { 11 } else { 10 },
    )
    brush.circle(spot, 9.0, ink.at(strength))
  }
}

// The tees come first, so that they get the first choice of room.
fn badges_of(replays: [Replay]) -> List<Badge> {
  var tees = List<Badge>(), dots = List<Badge>()
  for index, replay in replays {
    since = launch_time(index)
    tees.push(Badge { index, point: replay.real.at(0), is_tee: true, since })
    tick = replay.parting else continue
    dots.push(Badge { index, point: replay.real.at(tick), is_tee: false, since: since + F64(tick) })
  }

  tees + dots
}

// A tee's number moves along the range, where it won't suggest another tee. A dot's goes across it,
// off its own trail.
fn spots_of(brush: Brush, badges: [Badge], words: [Obstacle]) -> List<Vector?> {
  wishes = badges.map(badge => {
    anchor = brush.camera.to_screen(badge.point)
    away = if badge.is_tee { Vector { x: 1.0 } } else { Vector { y: 1.0 } }
    direction = brush.camera.to_screen(badge.point + away) - anchor
    Wish { anchor, sits_on_anchor: badge.is_tee, direction }
  })

  anchors = wishes.map(wish => {
    width = if wish.sits_on_anchor { spacing.room } else { 12.0 }
    Obstacle { center: wish.anchor, size: Vector { x: width, y: width } }
  })

  spacing.spread(wishes, anchors + words, brush.camera)
}
