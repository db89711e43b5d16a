// What the player may see of the range just now. Nothing is painted but this scene, so its claims
// are what keep the asteroids secret.
import ../paint/demo
import ../paint/scene { Lighting, Scene }
import ../rules/course
import ../rules/pairing { best_pairs }
import ../rules/replay { replay_all }
import ./aiming
import ./answer
import ./guess
import ./playback
import ./session
import ./sheets
import ./welcome

pub fn current_scene() -> Scene {
  // In a game, the lights are on just when the guess has been locked in.
  claim if session.has_begun {
    (result.lighting is :lit(_, _, _)) == session.current.is_locked()
  }

  // What's painted while aiming depends on the aim and the markers, and on nothing else.
  claim if session.has_begun and aiming.is_active {
    identical(result, scene.while_aiming(aiming.current, guess.markers))
  } else {
    result.guide is none
  }

  // The balls are those of the saved game's own hole, and the lights show all of its asteroids.
  spec in_play = course.round_at(session.current.course, session.current.hole)
  spec has_shots = session.has_begun and not aiming.is_active
  claim if has_shots {
    identical(result.replays, replay_all(result.shots, in_play.asteroids, guess.markers))
  }

  // The replay has the machine's shots and then every own ball, and a volley has what was paid for.
  claim if has_shots and (session.current.is_locked() or playback.paid_for is none) {
    identical(result.shots, in_play.shots + session.current.own_balls.map(ball => ball.shot()))
  }

  claim if has_shots and session.is_guessing and playback.paid_for is some(lineup) {
    identical(result.shots, lineup.shots(in_play.shots))
  }

  claim if session.has_begun and result.lighting is :lit(pairs, _, _) {
    pairs == best_pairs(session.current.markers, in_play.asteroids)
  }

  // The replay is of the very guess that was scored, even if a drag is still under way.
  claim if session.has_begun and session.current.is_locked() {
    guess.markers == session.current.markers
  }

  claim if session.has_begun and result.lighting is :dark(shown, _) { shown == guess.markers }

  // A volley in the dark can't be studied while it stands still. Nothing else hides the balls.
  claim result.shows_balls
    == (not session.is_guessing
      or (playback.is_running and sheets.shown is none and not aiming.is_active))

  if not session.has_begun { return demo.scene_at(welcome.time) }
  if aiming.is_active { return scene.while_aiming(aiming.current, guess.markers) }
  lighting: Lighting = if session.current.is_locked() {
    :lit(answer.pairs, answer.light, answer.singled_out)
  } else {
    :dark(guess.markers, guess.selected)
  }

  Scene {
    shots: playback.shots,
    replays: playback.replays,
    time: playback.time,
    lighting,
    shows_balls: session.current.is_locked() or playback.is_flying,
    aimed: playback.lone_ball,
  }
}
