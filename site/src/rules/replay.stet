// Flies the same shots through the real asteroids and through the player's markers.
import ./flight { Flight, Owner, Shot, fly }
import ./range { Mass }

// Two flying balls have parted company once they're more than a ball's width apart, in yards.
pub const parting_gap = 10.0

// One shot's two flights. `parting` is the first tick at which they've parted, if they ever do.
pub data Replay { owner: Owner, real: Flight, guessed: Flight, parting: Int? }

pub fn replay_all(shots: [Shot], asteroids: [Mass], markers: [Mass]) -> List<Replay> {
  // Both flights come from one launch and one physics, and differ only in the masses.
  claim result.size == shots.size
  claim every index, shot in shots {
    identical(result[index].real, fly(shot, asteroids))
      and identical(result[index].guessed, fly(shot, markers))
  }

  claim every index, shot in shots { result[index].owner == shot.owner }
  claim every replay in result { replay.parting == first_parting(replay.real, replay.guessed) }

  shots.map(shot => {
    (real, guessed) = (fly(shot, asteroids), fly(shot, markers))
    Replay { owner: shot.owner, real, guessed, parting: first_parting(real, guessed) }
  })
}

pub proof fn a_true_guess_flies_true(shots: [Shot], asteroids: [Mass]) {
  claim every replay in replay_all(shots, asteroids, asteroids) {
    identical(replay.guessed, replay.real)
  }
}

fn first_parting(real: Flight, guessed: Flight) -> Int? {
  // A shot parts just when its ball and ring, both still flying, are first over 10 yards apart.
  spec both_fly_for = min(real.points.size, guessed.points.size)
  claim every tick in 0..(result else both_fly_for) { not are_apart(real, guessed, tick) }
  claim if result is some(tick) { 0 <= tick < both_fly_for and are_apart(real, guessed, tick) }

  for tick in 0..min(real.points.size, guessed.points.size) {
    if are_apart(real, guessed, tick) { return tick }
  }

  none
}

fn are_apart(real: Flight, guessed: Flight, tick: Int) -> Bool {
  require 0 <= tick < min(real.points.size, guessed.points.size)

  spec from = real.points[tick]
  spec to = guessed.points[tick]
  claim result
    == (((to.x - from.x) * (to.x - from.x) + (to.y - from.y) * (to.y - from.y)).sqrt() > 10.0)

  real.at(tick).distance_to(guessed.at(tick)) > parting_gap
}

pub fn Replay.last_tick(self) -> Int { max(@real.last_tick(), @guessed.last_tick()) }

// How many yards down the range the real ball is when the two part.
pub fn Replay.parting_yards(self) -> Int? {
  claim (result is none) == (@parting is none)

  @real.at(try @parting).x.round().to_int()
}
