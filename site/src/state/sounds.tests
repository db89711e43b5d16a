import test_tabs { open_tab, wait }
import ../helpers/fakes { Listener }
import ../helpers/games { guessed }
import ../helpers/tabs { resume, whole_volley }
import ../rules/game { Game }

with test_tabs, Speaker = Listener {}

type Unwakeable {}

Unwakeable is Speaker {
  fn is_awake(self) -> Bool { false }
  fn wake(self) {}
  fn play(self, _note: Note) {}
}

fn pitches() -> List<F64> { Speaker.play.calls.map(call => call.args.note.pitch.round()) }

const hit: List<F64> = [1500.0, 190.0]

test "each hit is heard, but the score and the partings only once the lights are on" {
  set_time_limit(120s)
  tab = resume(guessed([], [(-80, -60, 0)]))
  tab.click("Hit the balls")
  wait(whole_volley)
  expect pitches() == hit + hit + hit + hit
  tab.click("Lock in my guess")

  // A bogey falls from E flat to C.
  expect pitches()[8..] == [311.0, 262.0]
  wait(whole_volley)
  expect pitches()[10..].count(pitch => pitch == 1320.0) == 4 and pitches().size == 22
}

test "with the sound off nothing is heard, even after a reload, until it's turned on again" {
  set_time_limit(120s)
  tab = resume(guessed([], [(-80, -60, 0)]))
  tab.click("Turn the sound off")
  tab.click("Hit the balls")
  wait(2s)
  tab.reload()
  tab.click("Lock in my guess")
  wait(whole_volley)
  expect pitches() == []
  tab.click("Turn the sound on")
  tab.click("Play the replay")
  wait(1200ms)
  expect pitches() == hit
}

test "turning the sound off in another tab silences a volley that's under way" {
  set_time_limit(120s)
  (first, second) = (resume(guessed([], [(0, 0, 0)])), open_tab("/"))
  first.click("Hit the balls")
  wait(1200ms)
  second.click("Turn the sound off")
  wait(3s)
  expect pitches() == hit
}

test "a volley wakes the audio, and is heard" with Speaker = Listener { is_asleep: true } {
  tab = resume(guessed([], [(0, 0, 0)]))
  tab.click("Hit the balls")
  wait(2s)
  expect pitches() == hit + hit
}

test "each hit, lock-in and replay asks to wake, if the sound is on" with Speaker = Unwakeable {} {
  set_time_limit(120s)
  has_sound = each(true, false)
  tab = resume(guessed([], [(-80, -60, 0)]))
  tab.set_frame_rate(5)
  if not has_sound { tab.click("Turn the sound off") }

  // R pauses the replay, then lets it go on, and then starts it afresh.
  for (key, time, wakes) in [
    ("h", 2s, 1),
    ("l", 2s, 2),
    ("r", 1s, 2),
    ("r", whole_volley, 3),
    ("r", 2s, 4),
  ] {
    tab.press(key)
    expect Speaker.wake.calls.size == if has_sound { wakes } else { 0 }
    wait(time)
  }

  expect pitches() == []
}

test "a tune that starts while the audio is waking loses its first note, and keeps time" {
  tab = resume(guessed([], [(0, 0, 0)]))
  Speaker.is_awake.answer_next(false)
  tab.click("Lock in my guess")
  wait(500ms)
  expect pitches() == [330.0, 392.0, 523.0, 659.0, 784.0, 1047.0]

  // The notes are 90 ms apart, and the audio was found awake after 20.
  expect Speaker.play.calls.map(call => call.args.note.delay)
    == [0.07, 0.16, 0.25, 0.34, 0.43, 0.52]
}

test "the sound stays off once it's been turned off" {
  tab = resume(Game(42))
  tab.click("Turn the sound off")
  tab.reload()
  expect tab.is_visible("Turn the sound on")
}
