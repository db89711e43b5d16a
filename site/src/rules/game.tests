import ../helpers/games { hunch }

const anywhere = Mass { x: 10, y: 10, weight: 50 }

fn guess_exactly(edit game: Game) {
  for index, asteroid in round_at(game.course, game.hole).asteroids {
    game.put_marker(index, asteroid)
  }
}

test "nine true guesses fill the card with hundreds, and then the game is over" {
  var game = Game(42)
  for _ in 0..9 {
    expect not game.is_over()
    guess_exactly(edit game)
    expect game.lock_in()
    game.next_hole()
  }

  expect game.is_over() and game.hole == 9 and game.card == List.filled(9, 100)
}

test "the first hole has three volleys, and the next hole has its own" {
  var game = Game(42)
  expect game.use_volley() and game.use_volley() and game.use_volley()
  expect not game.use_volley()
  game.put_marker(0, anywhere)
  expect game.lock_in()
  game.next_hole()
  expect game.volleys_left() == 3 and game.markers.is_empty() and game.card == [0]
}

test "a guess needs just one marker for each asteroid" {
  var game = Game(42)
  expect not game.lock_in()
  game.put_marker(0, anywhere)
  game.put_marker(1, anywhere)
  expect game.markers.size == 1
  game.remove_marker(0)
  expect not game.lock_in()
}

test "a game reads back as it was saved, and one that breaks the rules doesn't read" {
  var game = Game(42)
  guess_exactly(edit game)
  expect json.try_decode<Game>(json.encode(game)) == game
  expect json.try_decode<Game>(`{"course":42,"hole":5,"card":[]}`) is none
  expect json.try_decode<Game>(`{"course":42,"hole":1,"card":[90]}`) is none
}

test "an own ball takes one volley, but never the first, and stays on its hole" {
  var game = Game(42)
  expect not game.hit_own(hunch, 42, 1) and game.use_volley()
  expect not game.hit_own(hunch, 43, 1) and not game.hit_own(hunch, 42, 2)
  expect game.hit_own(hunch, 42, 1) and game.volleys_left() == 1
  expect game.hit_own(aim.first_aim, 42, 1) and not game.hit_own(hunch, 42, 1)
  guess_exactly(edit game)
  expect game.lock_in() and game.card == [100] and game.own_balls == [hunch, aim.first_aim]
  expect json.try_decode<Game>(json.encode(game)) == game
  game.next_hole()
  expect game.own_balls == [] and game.volleys_left() == 3
}

test "an older save has no own balls, and one that's unpaid for or out of bounds doesn't read" {
  expect json.decode<Game>(`{"course":42,"volleys_used":2}`).own_balls == []
  reads = [(2, 550), (1, 550), (2, 551)].map(((used, tee)) => {
    ball = `{"angle":-30,"speed":120,"tee":` + "{tee}}"
    text = `{"course":42,"volleys_used":` + "{used}" + `,"own_balls":[` + ball + "]}"
    json.try_decode<Game>(text) is not none
  })

  expect reads == [true, false, false]
}
