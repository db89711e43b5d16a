// One player's way round a course. A move that isn't allowed just now changes nothing.
import json { Json }
import ./aim { Aim }
import ./course { CourseNumber, Hole, asteroid_count, hole_count, round_at }
import ./pairing { best_pairs, score_of }
import ./range { Mass }
import ./scoring { Points }

// How many volleys a hole gives before the guess is locked in. An own ball takes one of them.
pub fn volleys_allowed(hole: Hole) -> Int {
  claim result == if hole < 3 { 3 } else if hole < 7 { 4 } else { 5 }

  2 + asteroid_count(hole)
}

// The card has the score of each hole whose guess has been locked in. `own_balls` are those that
// the player has hit on this hole, in order.
pub type Game {
  pub readonly course: CourseNumber,
  pub readonly hole: Hole = 1,
  pub readonly card: List<Points> = [],
  pub readonly markers: List<Mass> = [],
  pub readonly volleys_used: Int = 0,
  pub readonly own_balls: List<Aim> = [],
}
  claim @card.size == @hole - 1 or @card.size == @hole
  claim 0 <= @volleys_used <= volleys_allowed(@hole)
  claim @markers.size <= asteroid_count(@hole)
  claim if @card.size == @hole { @markers.size == asteroid_count(@hole) }
  // Each own ball has had a volley to itself, and the machine had the first.
  claim @own_balls.is_empty() or @own_balls.size < @volleys_used
  // No move, even one that's added later, takes back a score, a locked guess or a volley.
  claim every method {
    @course == old @course
      and @hole >= old @hole
      and @card.size >= old @card.size
      and (every index, points in old @card { @card[index] == points })
      and (@hole > old @hole or @volleys_used >= old @volleys_used)
      and (@hole > old @hole or old @card.size < old @hole or @markers == old @markers)
  }
  // Nor does any change an own ball, or add one for more or less than a volley.
  claim every method {
    @hole > old @hole
      or @own_balls == old @own_balls
      or (@own_balls.size == old @own_balls.size + 1
        and (every index, ball in old @own_balls { @own_balls[index] == ball })
        and @volleys_used == old @volleys_used + 1)
  }

pub Game is Json

pub fn Game.new(number: CourseNumber) -> Game { Game { course: number } }

pub fn Game.is_locked(self) -> Bool { @card.size == @hole }
pub fn Game.hole_score(self) -> Points? { @card.get(@hole - 1) }
pub fn Game.is_over(self) -> Bool { @card.size == hole_count }
pub fn Game.is_untouched(self) -> Bool { self == Game(@course) }
pub fn Game.volleys_left(self) -> Int { volleys_allowed(@hole) - @volleys_used }
pub fn Game.markers_left(self) -> Int { asteroid_count(@hole) - @markers.size }
pub fn Game.can_lock_in(self) -> Bool { not @is_locked() and @markers_left() == 0 }

pub fn Game.use_volley(edit self) -> Bool {
  claim result == (not old @is_locked() and old @volleys_left() > 0)
  claim self == Game { ..old self, volleys_used: old @volleys_used + if result { 1 } else { 0 } }

  if @is_locked() or @volleys_left() == 0 { return false }
  @volleys_used += 1
  true
}

pub fn Game.can_hit_own(self) -> Bool {
  not @is_locked() and @volleys_used > 0 and @volleys_left() > 0
}

// The ball was aimed on this course and hole, which another tab may have left since.
pub fn Game.hit_own(edit self, ball: Aim, number: CourseNumber, hole: Hole) -> Bool {
  claim result
    == (@course == number
      and @hole == hole
      and @card.size < @hole
      and 1 <= old @volleys_used < volleys_allowed(@hole))
  claim if not result { self == old self }
  claim if result {
    self == Game {
      ..old self,
      volleys_used: old @volleys_used + 1,
      own_balls: old @own_balls + [ball],
    }
  }

  if @course != number or @hole != hole or not @can_hit_own() { return false }
  @volleys_used += 1
  @own_balls.push(ball)
  true
}

// Replaces the marker at `index`, or adds one if that's just past the last.
pub fn Game.put_marker(edit self, index: Int, marker: Mass) {
  claim if old @is_locked() { self == old self }
  claim self == Game { ..old self, markers: @markers }
  spec was = old @markers
  claim if not old @is_locked() {
    if 0 <= index < was.size {
      @markers == was[..index] + [marker] + was[index + 1..]
    } else if index == was.size and was.size < asteroid_count(@hole) {
      @markers == was + [marker]
    } else {
      @markers == was
    }
  }

  if @is_locked() { return }
  if 0 <= index < @markers.size {
    @markers[index] = marker
  } else if index == @markers.size and @markers_left() > 0 {
    @markers.push(marker)
  }
}

pub fn Game.remove_marker(edit self, index: Int) {
  claim if old @is_locked() { self == old self }
  claim self == Game { ..old self, markers: @markers }
  spec was = old @markers
  claim if not old @is_locked() {
    @markers == if 0 <= index < was.size { was[..index] + was[index + 1..] } else { was }
  }

  if not @is_locked() and 0 <= index < @markers.size { _ = @markers.remove(index) }
}

pub fn Game.lock_in(edit self) -> Bool {
  claim result == (old @card.size < @hole and @markers.size == asteroid_count(@hole))
  claim if not result { self == old self }
  claim if result {
    asteroids = round_at(@course, @hole).asteroids
    self == Game { ..old self, card: old @card + [score_of(best_pairs(@markers, asteroids))] }
  }

  if not @can_lock_in() { return false }
  @card.push(score_of(best_pairs(@markers, round_at(@course, @hole).asteroids)))
  true
}

pub fn Game.next_hole(edit self) {
  claim @card == old @card and @course == old @course
  claim if not old @is_locked() or old @is_over() { self == old self }
  claim if old @card.size == old @hole and old @hole < 9 {
    @hole == old @hole + 1 and @markers.is_empty() and @volleys_used == 0 and @own_balls.is_empty()
  }

  if not @is_locked() or @is_over() { return }
  self = Game { course: @course, hole: @hole + 1, card: @card, own_balls: [] }
}

// Starts a course in place of the saved game. The player has agreed to lose `given_up`, but another
// tab may have played on since they were asked.
pub fn start_over(edit saved: Game, number: CourseNumber, given_up: Game) -> Bool {
  // No score, marker or volley is lost but those of the game that was given up.
  claim result
    == (old saved == given_up
      or (old saved.card.is_empty()
        and old saved.markers.is_empty()
        and old saved.volleys_used == 0))
  claim saved == if result { Game { course: number } } else { old saved }

  if saved != given_up and not saved.is_untouched() { return false }
  saved = Game(number)
  true
}
