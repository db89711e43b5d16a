// Pairs the player's markers with the asteroids, one to one, in the way that scores the most.
import ./range { Mass }
import ./round { most_asteroids }
import ./scoring { Points, points_for, yards_between }

// A pairing is a list that has, for each marker, the index of its asteroid.
spec fn is_one_to_one(pairing: [Int], count: Int) -> Bool {
  pairing.size == count
    and (every index in pairing { 0 <= index < count })
    and (every later in 0..count {
      every earlier in 0..later { pairing[earlier] != pairing[later] }
    })
}

spec fn earned(pairing: [Int], markers: [Mass], asteroids: [Mass]) -> Int {
  require pairing.size == markers.size, every index in pairing { 0 <= index < asteroids.size }

  range_list(0, markers.size).sum(at => points_for(markers[at], asteroids[pairing[at]]))
}

spec fn spanned(pairing: [Int], markers: [Mass], asteroids: [Mass]) -> Int {
  require pairing.size == markers.size, every index in pairing { 0 <= index < asteroids.size }

  range_list(0, markers.size).sum(at => yards_between(markers[at], asteroids[pairing[at]]))
}

pub data Pair { marker: Mass, asteroid: Mass }

pub fn Pair.points(self) -> Points { points_for(@marker, @asteroid) }
pub fn Pair.yards_apart(self) -> Int { yards_between(@marker, @asteroid) }

// Of the pairings that tie on points, this picks the one whose pairs are nearest together.
pub fn best_pairs(markers: [Mass], asteroids: [Mass]) -> List<Pair> {
  require markers.size == asteroids.size, 1 <= markers.size <= most_asteroids

  // Each marker is used once, and so is each asteroid.
  claim result.map(pair => pair.marker) == markers
  claim is_permutation(result.map(pair => pair.asteroid), asteroids)

  // No other pairing would have earned more.
  claim every other: List<Int> {
    if is_one_to_one(other, markers.size) { earned(other, markers, asteroids) <= total(result) }
  }

  // None that earns as much has its pairs nearer together.
  claim every other: List<Int> {
    if is_one_to_one(other, markers.size) and earned(other, markers, asteroids) == total(result) {
      total_yards(result) <= spanned(other, markers, asteroids)
    }
  }

  candidates = all_pairings(markers.size).map(pairing => paired_by(pairing, markers, asteroids))
  candidates.max_by(pairs => (total(pairs), -total_yards(pairs)))
    else panic("there's always a pairing")
}

fn total(pairs: [Pair]) -> Int { pairs.sum(pair => Int(pair.points())) }
fn total_yards(pairs: [Pair]) -> Int { pairs.sum(pair => pair.yards_apart()) }

// A hole's score is the average of its pairs' points, rounded down.
pub fn score_of(pairs: [Pair]) -> Points {
  require pairs.size > 0
  claim result * pairs.size <= total(pairs) < (result + 1) * pairs.size

  total(pairs) / pairs.size
}

fn all_pairings(count: Int) -> List<List<Int>> {
  require 1 <= count <= most_asteroids
  claim every pairing: List<Int> { result.has(pairing) == is_one_to_one(pairing, count) }

  match count {
    1 => [[0]]
    2 => [[0, 1], [1, 0]]
    else => [[0, 1, 2], [0, 2, 1], [1, 0, 2], [1, 2, 0], [2, 0, 1], [2, 1, 0]]
  }
}

fn paired_by(pairing: [Int], markers: [Mass], asteroids: [Mass]) -> List<Pair> {
  proved require is_one_to_one(pairing, markers.size), markers.size == asteroids.size
  proved require 1 <= markers.size <= most_asteroids
  claim result.map(pair => pair.marker) == markers
  claim is_permutation(result.map(pair => pair.asteroid), asteroids)
  claim total(result) == earned(pairing, markers, asteroids)
  claim total_yards(result) == spanned(pairing, markers, asteroids)

  List.filled_by(markers.size, at => Pair { marker: markers[at], asteroid: asteroids[pairing[at]] })
}
