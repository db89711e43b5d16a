// The panel beside the range while the asteroids are hidden.
import icons { Icon }
import ../rules/course { asteroid_count }
import ../rules/game { volleys_allowed }
import ../rules/range { Mass }
import ../state/aiming
import ../state/guess
import ../state/moves
import ../state/playback
import ../state/ring_count
import ../state/session
import ../words
import ./aim_controls { AimControls }
import ./own_balls { OwnBalls }
import ./slider { Slider }

pub view Guessing() {
  live hole = session.current.hole

  <hgroup id="task" tabindex="-1">
    <p class="eyebrow">"Hole {@hole} of {course.hole_count}"</p>
    <h2>"Find {asteroid_count(@hole).with_noun("dark asteroid", "dark asteroids")}"</h2>
  </hgroup>
  <Volleys/>

  // This is here even when it's empty, since a screen reader announces only a change to it.
  <p class="rings" role="status" hidden={aiming.is_active}>
    if ring_count.latest is some(count) { {words.rings(count)} }
  </p>
  <p class="advice" role="status">
    {words.advice(session.current, playback.is_running, aiming.is_active)}
  </p>
  if aiming.is_active {
    <AimControls/>
    <OwnBalls/>
  } else {
    <Guess/>
  }
}

view Guess() {
  <ul class="markers">
    for index in 0..asteroid_count(session.hole) {
      if guess.markers.get(index) is some(marker) {
        <MarkerCard index={index} marker={marker}/>
      } else {
        <EmptyCard index={index}/>
      }
    }
  </ul>
  <OwnBalls/>
  <button
    class="lock onward"
    disabled={not session.current.can_lock_in()}
    on.click={moves.lock_in()}
  >
    <Icon name={icons.lock}/>"Lock in my guess"
  </button>
}

view Volleys() {
  live left = session.current.volleys_left()

  <div class="volleys">
    if aiming.is_active {
      <button class="hit own" on.click={moves.hit_own()}>
        <Icon name={icons.play}/>"Hit my ball"
      </button>
      <button class="second" on.click={moves.cancel_aiming()}>"Cancel"</button>
    } else {
      // These two opt out of Stet's guard against double presses. double_press.stet says why.
      <button
        id="hit"
        data-allow-double-press=""
        class="hit"
        disabled={not moves.can_hit}
        on.click={moves.hit()}
      >
        <Icon name={icons.play}/>"Hit the balls"
      </button>
      <button
        id="aim"
        data-allow-double-press=""
        class="second"
        disabled={not moves.can_aim}
        on.click={moves.start_aiming()}
      >
        <Icon name={icons.crosshair}/>"Aim my own ball"
      </button>
    }
    <p>
      for index in 0..volleys_allowed(session.current.hole) {
        <span class="pip" class.spent={index >= @left}></span>
      }
      "{@left.with_noun("volley", "volleys")} left"
    </p>
  </div>
}

// While its marker is selected, the slider keeps the arrow keys, which would otherwise move it.
view MarkerCard(index: Int, marker: Mass) {
  live letter = words.letter(index)
  live is_selected = guess.selected == index

  <li
    class.selected={@is_selected}
    on.focusin={guess.select(index)}
    on.mousedown={guess.select(index)}
  >
    <span class="letter">{@letter}</span>
    <span class="place">{words.place(marker)}</span>
    // The key keeps a double click from removing the next marker. double_press.stet says how.
    <button
      key={guess.markers.size}
      class="ghost icon small"
      aria-label="Remove marker {@letter}"
      on.click={guess.remove(index)}
    >
      <Icon name={icons.x}/>
    </button>
    <Slider
      aria-label="Weight of marker {@letter}"
      min={range.lightest}
      max={range.heaviest}
      number={F64(marker.weight)}
      on.set={guess.put(index, Mass { ..marker, weight: value.to_int() else return })}
      on.keydown={if @is_selected and event.key.starts_with("Arrow") { event.stop_propagation() }}
    />
    <span class="weight">"{marker.weight} Mt"</span>
  </li>
}

view EmptyCard(index: Int) {
  <li class="unplaced">
    <button class="plain" disabled={index > guess.markers.size} on.click={guess.add()}>
      <Icon name={icons.plus}/>"Add marker {words.letter(index)}"
    </button>
  </li>
}
