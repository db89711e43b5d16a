const asteroid = Mass { x: 400, y: 300, weight: 50 }

test "points fall with the distance, and by up to half with the weight" {
  expect points_for(asteroid, asteroid) == 100
  expect points_for(Mass { x: 424, y: 268, weight: 50 }, asteroid) == 75
  expect points_for(Mass { x: 400, y: 300, weight: 35 }, asteroid) == 75
  expect points_for(Mass { x: 400, y: 300, weight: 100 }, asteroid) == 50
  expect points_for(Mass { x: 480, y: 300, weight: 62 }, asteroid) == 40
  expect points_for(Mass { x: 400, y: 460, weight: 50 }, asteroid) == 0
}

test "each grade starts at its own score" {
  scores: List<Points> = [100, 95, 94, 85, 84, 70, 69, 50, 49, 25, 24, 0]
  expect scores.map(points => grade_of(points).to_par) == [-3, -3, -2, -2, -1, -1, 0, 0, 1, 1, 2, 2]
}

test "a card adds up to par" {
  expect total_to_par([]) == 0
  expect total_to_par([100, 72, 55, 10]) == -2
}
