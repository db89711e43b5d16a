// Its halo is 54 yards across from its center.
const marker = Mass { x: 200, y: 300, weight: 50 }

fn drag(markers: [Mass], from: (F64, F64), to: (F64, F64)) -> Mass? {
  grip = try grip_at(markers, Vector { x: from.0, y: from.1 }, 15.0)
  grip.dragged_to(Vector { x: to.0, y: to.1 })
}

test "a marker moves as far as the pointer does, and stops at the edge" {
  expect drag([marker], (190.0, 320.0), (290.0, 300.0)) == Mass { x: 300, y: 280, weight: 50 }
  expect drag([marker], (200.0, 300.0), (-50.0, 900.0)) == Mass { x: 0, y: 600, weight: 50 }
  expect drag([marker], (200.0, 380.0), (0.0, 0.0)) is none
}

test "the knob changes just the weight, within its limits" {
  expect drag([marker], (260.0, 300.0), (260.0, 300.0)) == marker
  expect drag([marker], (260.0, 300.0), (272.0, 300.0)) == Mass { ..marker, weight: 70 }
  expect drag([marker], (260.0, 300.0), (800.0, 300.0)) == Mass { ..marker, weight: 100 }
  expect drag([marker], (260.0, 300.0), (200.0, 300.0)) == Mass { ..marker, weight: 10 }
}

test "where markers overlap, the nearer one is held" {
  other = Mass { x: 200, y: 330, weight: 90 }
  expect drag([marker, other], (200.0, 320.0), (200.0, 320.0)) == other
  expect drag([marker, other], (200.0, 310.0), (200.0, 310.0)) == marker
}

test "a knob is always on the range" (any_marker: Mass) { expect range.contains(knob(any_marker)) }

test "there's always a clear spot for another marker" (first: range.Across, second: range.Across) {
  others = [Mass { ..marker, x: 450, y: first }, Mass { ..marker, x: 450, y: second }]
  expect others.all(other => (marker_beside(others).y - other.y).abs() >= 75)
}
