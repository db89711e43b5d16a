// What the player may see of the range just now. Nothing is painted but this scene, so its claims
// are what keep the asteroids secret.
import ../paint/demo
import ../paint/scene { Lighting, Scene }
import ../rules/course
import ../rules/pairing { best_pairs }
import ../rules/replay { replay_all }
import ../rules/volley { Volley }
import ./aiming
import ./answer
import ./flights
import ./guess
import ./playback
import ./session
import ./sheets
import ./welcome

pub fn current_scene() -> Scene {
  // In a game, the lights are on just when the guess has been locked in.
  claim if session.has_begun {
    (result is :watching(_, :lit(_, _, _), _)) == session.current.is_locked()
  }

  // What's painted while aiming depends on the aim and the markers, and on nothing else.
  claim if session.has_begun and aiming.is_active {
    identical(result, scene.while_aiming(aiming.current, guess.markers))
  } else {
    result is :watching(_, _, _)
  }

  // The balls are those of the saved game's own hole, and the lights show all of its asteroids.
  spec in_play = course.round_at(session.current.course, session.current.hole)
  claim if session.has_begun and result is :watching(shown, _, _) {
    identical(shown.replays, replay_all(shown.shots, in_play.asteroids, guess.markers))
  }

  // The replay has the machine's shots and then every own ball, and a volley has what was paid for.
  spec has_every_shot = session.current.is_locked() or flights.paid_for is none
  claim if session.has_begun and has_every_shot and result is :watching(shown, _, _) {
    identical(shown.shots, in_play.shots + session.current.own_balls.map(ball => ball.shot()))
  }

  claim if session.is_guessing
      and flights.paid_for is some(lineup)
      and result is :watching(shown, _, _) {
    identical(shown.shots, lineup.shots(in_play.shots))
  }

  claim if session.has_begun and result is :watching(_, :lit(pairs, _, _), _) {
    pairs == best_pairs(session.current.markers, in_play.asteroids)
  }

  // The replay is of the very guess that was scored, even if a drag is still under way.
  claim if session.has_begun and session.current.is_locked() {
    guess.markers == session.current.markers
  }

  claim if session.has_begun and result is :watching(_, :dark(shown, _), _) {
    shown == guess.markers
  }

  // A volley in the dark can't be studied while it stands still. Nothing else hides the balls.
  claim (result is :watching(_, _, true))
    == (not session.is_guessing
      or (playback.is_running and sheets.shown is none and not aiming.is_active))

  if not session.has_begun { return demo.scene_at(welcome.time) }
  if aiming.is_active { return scene.while_aiming(aiming.current, guess.markers) }
  lighting: Lighting = if session.current.is_locked() {
    :lit(answer.pairs, answer.light, answer.singled_out)
  } else {
    :dark(guess.markers, guess.selected)
  }

  volley = Volley {
    shots: flights.shots,
    replays: flights.replays,
    time: playback.time,
    aimed: flights.lone_ball,
  }

  :watching(volley, lighting, shows_balls: session.current.is_locked() or playback.is_flying)
}
