fn at(x: range.Along, weight: range.Weight = 50) -> Mass { Mass { x, y: 300, weight } }

fn partners(markers: [Mass], asteroids: [Mass]) -> List<Mass> {
  best_pairs(markers, asteroids).map(pair => pair.asteroid)
}

test "the order in which markers were placed doesn't matter" (a: Mass, b: Mass, c: Mass) {
  expect score_of(best_pairs(each([a, b, c], [b, c, a], [c, b, a]), [a, b, c])) == 100
}

test "a marker gives up its nearest asteroid if that earns more in all" {
  pairs = best_pairs([at(440), at(336)], [at(400), at(520)])
  expect pairs.map(pair => (pair.asteroid.x, pair.points())) == [(520, 50), (400, 60)]
  expect score_of(pairs) == 55
}

test "two markers on one asteroid can't both score from it" {
  expect score_of(best_pairs([at(300), at(300)], [at(300), at(700)])) == 50
}

test "weights settle it when the distances are equal" {
  (light, heavy) = (at(350, weight: 20), at(450, weight: 80))
  expect partners([at(400, weight: 80), at(400, weight: 20)], [light, heavy]) == [heavy, light]
}

test "markers that earn nothing are still paired with the nearer asteroids" {
  expect partners([at(900), at(0)], [at(300), at(600)]) == [at(600), at(300)]
}
