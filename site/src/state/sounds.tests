import test_tabs { open_tab, wait }
import ../helpers { guessed, resume, whole_volley }

with test_tabs, Speaker = Listener {}

type Listener {}

Listener is Speaker {
  fn is_awake(self) -> Bool { true }
  fn wake(self) {}
  fn play(self, _note: Note) {}
}

fn pitches() -> List<F64> { Speaker.play.calls.map(call => call.args.note.pitch.round()) }

const hit: List<F64> = [1500.0, 190.0]

test "each hit is heard, but the score and the partings only once the lights are on" {
  set_time_limit(120s)
  tab = resume(guessed([], [(-80, -60, 0)]))
  tab.click("Hit the balls")
  wait(whole_volley)
  expect pitches() == hit + hit + hit + hit
  tab.click("Lock in my guess")

  // A bogey falls from E flat to C.
  expect pitches()[8..] == [311.0, 262.0]
  wait(whole_volley)
  expect pitches()[10..].count(pitch => pitch == 1320.0) == 4 and pitches().size == 22
}

test "with the sound off nothing is heard, even after a reload, until it's turned on again" {
  set_time_limit(120s)
  tab = resume(guessed([], [(-80, -60, 0)]))
  tab.click("Turn the sound off")
  tab.click("Hit the balls")
  wait(2s)
  tab.reload()
  tab.click("Lock in my guess")
  wait(whole_volley)
  expect pitches() == []
  tab.click("Turn the sound on")
  tab.click("Play the replay")
  wait(1200ms)
  expect pitches() == hit
}

test "turning the sound off in another tab silences a volley that's under way" {
  set_time_limit(120s)
  (first, second) = (resume(guessed([], [(0, 0, 0)])), open_tab("/"))
  first.click("Hit the balls")
  wait(1200ms)
  second.click("Turn the sound off")
  wait(3s)
  expect pitches() == hit
}
