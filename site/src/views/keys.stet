// The keyboard, with which the whole game can be played.
import widgets/shortcuts { Command }
import ../rules/aim { Step }
import ../rules/vector { Vector }
import ../state/aiming
import ../state/drag
import ../state/guess
import ../state/moves
import ../state/playback
import ../state/session
import ../state/sheets
import ../state/viewport

// A nudge is in yards, the way that they lie on the screen.
pub type Action =
  | hit
  | add
  | select_next
  | nudge(Vector)
  | weigh(Int)
  | remove
  | cancel_drag
  | lock_in
  | start_aiming
  | step_aim(Step)
  | hit_own
  | cancel_aiming
  | toggle_replay
  | go_on
  | help

const guessing: List<Command<Action>> = [
  Command { id: :hit, label: "Hit the balls", keys: "h" },
  Command { id: :start_aiming, label: "Aim my own ball", keys: "b" },
  Command { id: :add, label: "Add a marker", keys: "a" },
  Command { id: :select_next, label: "Select the next marker", keys: "s" },
  Command { id: :remove, label: "Remove it", keys: "x" },
  Command { id: :nudge(Vector { x: -5.0 }), label: "Move it left", keys: "left" },
  Command { id: :nudge(Vector { x: 5.0 }), label: "Move it right", keys: "right" },
  Command { id: :nudge(Vector { y: -5.0 }), label: "Move it up", keys: "up" },
  Command { id: :nudge(Vector { y: 5.0 }), label: "Move it down", keys: "down" },
  Command { id: :nudge(Vector { x: -1.0 }), label: "Move it left a yard", keys: "shift+left" },
  Command { id: :nudge(Vector { x: 1.0 }), label: "Move it right a yard", keys: "shift+right" },
  Command { id: :nudge(Vector { y: -1.0 }), label: "Move it up a yard", keys: "shift+up" },
  Command { id: :nudge(Vector { y: 1.0 }), label: "Move it down a yard", keys: "shift+down" },
  Command { id: :weigh(-1), label: "Make it lighter", keys: "," },
  Command { id: :weigh(1), label: "Make it heavier", keys: "." },
  Command { id: :cancel_drag, label: "Cancel a drag", keys: "escape" },
  Command { id: :lock_in, label: "Lock in the guess", keys: "l" },
]

// These arrows follow the screen too: across the range for the tee, and along it for the speed.
fn aiming_commands(is_upright: Bool) -> List<Command<Action>> {
  (left, right, onward, back) = if is_upright {
    ("left", "right", "up", "down")
  } else {
    ("up", "down", "right", "left")
  }

  [
    Command { id: :hit_own, label: "Hit my ball", keys: "h" },
    Command { id: :cancel_aiming, label: "Cancel", keys: "escape" },
    Command { id: :step_aim(:angle(-1)), label: "Turn left", keys: "," },
    Command { id: :step_aim(:angle(1)), label: "Turn right", keys: "." },
    Command { id: :step_aim(:tee(-5)), label: "Move the tee {left}", keys: left },
    Command { id: :step_aim(:tee(5)), label: "Move the tee {right}", keys: right },
    Command { id: :step_aim(:tee(-1)), label: "Move it {left} a yard", keys: "shift+{left}" },
    Command { id: :step_aim(:tee(1)), label: "Move it {right} a yard", keys: "shift+{right}" },
    Command { id: :step_aim(:speed(5)), label: "Faster", keys: onward },
    Command { id: :step_aim(:speed(-5)), label: "Slower", keys: back },
    Command { id: :step_aim(:speed(1)), label: "Faster by one", keys: "shift+{onward}" },
    Command { id: :step_aim(:speed(-1)), label: "Slower by one", keys: "shift+{back}" },
  ]
}

pub live while_aiming = aiming_commands(viewport.camera.is_upright())

const reviewing: List<Command<Action>> = [
  Command { id: :toggle_replay, label: "Play or pause the replay", keys: "r" },
  Command { id: :go_on, label: "Go to the next hole", keys: "n" },
]

const anywhere: List<Command<Action>> = [Command { id: :help, label: "Show this help", keys: "?" }]

pub const all = guessing + reviewing + anywhere

live available = if aiming.is_active {
  @while_aiming + anywhere
} else if session.is_guessing {
  guessing + anywhere
} else {
  reviewing + anywhere
}

var listener = shortcuts.Listener()

pub fn press(event: KeyEvent) {
  chosen = @listener.press(event, @available) else return

  // A key that's held down mustn't use up every volley, or remove every marker.
  if not event.repeat or chosen is :nudge(_) | :weigh(_) | :step_aim(_) { run(chosen) }
}

fn run(chosen: Action) {
  match chosen {
    :hit => moves.hit()
    :add => guess.add()
    :select_next => guess.select_next()
    :nudge(yards) => guess.nudge(viewport.camera.direction_on_range(yards))
    :weigh(megatons) => guess.weigh(megatons)
    :remove => guess.remove(guess.selected else return)
    :cancel_drag => drag.undo_marker()
    :lock_in => moves.lock_in()
    :start_aiming => moves.start_aiming()
    :step_aim(by) => aiming.step(by)
    :hit_own => moves.hit_own()
    :cancel_aiming => moves.cancel_aiming()
    :toggle_replay => playback.toggle()
    :go_on => moves.go_on()
    :help => sheets.open(:help)
  }
}
