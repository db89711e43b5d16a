import ../rules/range

// Twenty numbers, for ten tees and ten dots, on these points of the range.
fn expect_room(points: [Vector], camera: Camera) {
  wishes = List.filled_by(20, index => Wish {
    anchor: camera.to_screen(points[index % points.size]),
    sits_on_anchor: index < 10,
    direction: Vector { x: 1.0 },
  })

  obstacles =
    wishes.map(wish => Obstacle { center: wish.anchor, size: Vector { x: 20.0, y: 20.0 } })
  spots = spread(wishes, obstacles, camera).filter_map(found => found)
  expect spots.size == 20
  for index, spot in spots {
    expect 10.0 <= spot.x <= camera.width - 10.0 and 10.0 <= spot.y <= camera.height - 10.0
    expect spots[..index].all(other => other.distance_to(spot) >= 20.0)
  }
}

test "there's room for every number, on any screen and wherever they belong" (
  screen: (u8, u8),
  first: (range.Along, range.Across),
  more: List<(range.Along, range.Across)>,
) {
  camera = Camera { width: 260.0 + 4.0 * F64(screen.0), height: 200.0 + 4.0 * F64(screen.1) }
  expect_room(([first] + more).map(((x, y)) => Vector { x: F64(x), y: F64(y) }), camera)
}

test "there's room even if they all belong in one corner of a small canvas" {
  corner = Vector { x: each(0.0, 900.0), y: each(0.0, 600.0) }
  expect_room([corner], Camera { width: 260.0, height: each(200.0, 380.0) })
}

test "a number stays on its anchor if it can, and otherwise goes just beside it" {
  anchor = Vector { x: 100.0, y: 100.0 }
  wish = Wish { anchor, sits_on_anchor: true, direction: Vector { x: 1.0 } }
  spots = spread([wish, wish], [], Camera { width: 200.0, height: 200.0 })
  expect spots == [some(anchor), some(Vector { x: 121.0, y: 100.0 })]
  expect spread([wish], [], Camera { width: 0.0, height: 0.0 }) == [none]
}
