// How a volley went. It's only a count, so it can't say which rings came off, or where.
import ./range { Mass }
import ./replay { Replay }

pub data RingCount { stayed_on: Int, balls: Int }

// `replays` are the volley's shots, as they fly with these markers.
pub fn count_rings(replays: [Replay], markers: [Mass]) -> RingCount? {
  // Without a marker there are no rings.
  claim (result is none) == markers.is_empty()

  // The replay says "Stays together" of each shot that has no yardage to give for its parting.
  claim if result is some(count) {
    count.stayed_on == replays.count(replay => replay.parting_yards() is none)
      and count.balls == replays.size
  }

  if markers.is_empty() { return none }
  RingCount { stayed_on: replays.count(replay => replay.parting is none), balls: replays.size }
}
