// What one marker earns for one asteroid, and what golf calls a hole's score.
import ./range { Mass }

pub type Points = Int where 0 <= it <= 100

// A marker that's this many yards off earns nothing.
pub const reach = 160

// A weight that's this many megatons off loses all that weight can, which is half of the points.
pub const weight_reach = 30

// The distance between two centers, in whole yards.
pub fn yards_between(a: Mass, b: Mass) -> Int {
  spec squared = (a.x - b.x) * (a.x - b.x) + (a.y - b.y) * (a.y - b.y)
  claim result >= 0 and result * result <= squared < (result + 1) * (result + 1)

  (across, along) = (a.y - b.y, a.x - b.x)
  (across * across + along * along).isqrt()
}

// Position and weight multiply, so the right weight in the wrong place is worth nothing.
pub fn points_for(marker: Mass, asteroid: Mass) -> Points {
  claim (result == 100) == (marker == asteroid)
  claim if yards_between(marker, asteroid) >= reach { result == 0 }

  // Points fall evenly to nothing at 160 yards off, and to half at 30 megatons off.
  spec yards = min(yards_between(marker, asteroid), 160)
  spec megatons = min((marker.weight - asteroid.weight).abs(), 30)
  claim result == 100 * (160 - yards) * (60 - megatons) / (160 * 60)

  points_when_off_by(yards_between(marker, asteroid), (marker.weight - asteroid.weight).abs())
}

fn points_when_off_by(yards: Int, megatons: Int) -> Points {
  require yards >= 0, megatons >= 0

  nearness = reach - min(yards, reach)
  likeness = 2 * weight_reach - min(megatons, weight_reach)
  100 * nearness * likeness / (reach * 2 * weight_reach)
}

pub proof fn a_better_marker_never_earns_less(better: Mass, worse: Mass, asteroid: Mass) {
  require yards_between(better, asteroid) <= yards_between(worse, asteroid)
  require (better.weight - asteroid.weight).abs() <= (worse.weight - asteroid.weight).abs()
  claim points_for(better, asteroid) >= points_for(worse, asteroid)
}

pub table Grade | title: Str     | to_par: Int | least_points: Points {
  hole_in_one   | "Hole in one"  | -3          | 95
  eagle         | "Eagle"        | -2          | 85
  birdie        | "Birdie"       | -1          | 70
  par           | "Par"          | 0           | 50
  bogey         | "Bogey"        | 1           | 25
  double_bogey  | "Double bogey" | 2           | 0
}

pub fn grade_of(points: Points) -> Grade {
  // Each of these scores that's reached takes a stroke off a double bogey.
  claim result.to_par == 2 - [25, 50, 70, 85, 95].count(least => points >= least)

  Grade.all.first_where(grade => points >= grade.least_points) else :double_bogey
}

pub proof fn more_points_never_cost_strokes(more: Points, fewer: Points) {
  require more >= fewer
  claim grade_of(more).to_par <= grade_of(fewer).to_par
}

pub fn total_to_par(card: [Points]) -> Int { card.sum(points => grade_of(points).to_par) }
