import ./course
import ./flight { fly }
import ./range { Mass }

test "a ball is launched from its tee, at its angle and its speed" (aimed: Aim) {
  shot = aimed.shot()
  expect shot.start() == Vector { x: 0.0, y: F64(aimed.tee) }
  expect (shot.velocity.length() - F64(aimed.speed)).abs() < 1e-9
  expect (Vector { x: 1.0 }.degrees_to(shot.velocity) - F64(aimed.angle)).abs() < 1e-9
  expect (shot.velocity.y > 0.0) == (aimed.angle > 0)
}

// A flight's last point is up to a tick short of the edge.
fn ends_near(tee: Tee, angle: Angle, speed: Speed, masses: [Mass], x: F64, y: F64) -> Bool {
  path = fly(Aim { tee, angle, speed }.shot(), masses)
  path.at(path.last_tick()).distance_to(Vector { x, y }) < 5.0
}

test "own balls end where the owner worked out that they do" {
  expect ends_near(300, 0, 120, [], 840.0, 300.0)
  expect ends_near(150, 0, 150, [Mass { x: 647, y: 150, weight: 49 }], 900.0, 150.0)
  expect ends_near(150, 0, 150, course.round_at(5942, 1).asteroids, 900.0, 110.0)
  expect ends_near(200, 5, 180, [Mass { x: 450, y: 300, weight: 50 }], 781.0, 600.0)
  expect ends_near(200, 5, 180, course.round_at(42, 1).asteroids, 900.0, 467.0)
  expect ends_near(300, 0, 200, course.round_at(42, 1).asteroids, 900.0, 300.0)
  expect ends_near(50, -30, 300, course.round_at(42, 1).asteroids, 87.0, 0.0)
}

test "a press on the range gives the allowed angle that points nearest to it" (
  aimed: Aim,
  x: range.Along,
  y: range.Across,
) {
  point = Vector { x: F64(x), y: F64(y) }
  expect aimed.hold_at(point, 60.0) == some(:turning)
  turned = aimed.dragged_to(:turning, point)
  expect turned.tee == aimed.tee and turned.speed == aimed.speed
  toward = point - Vector { y: F64(aimed.tee) }
  for angle in -30..=30 {
    other = Aim { ..aimed, angle }
    expect turned.shot().velocity.dot(toward) >= other.shot().velocity.dot(toward) - 1e-6
  }
}
