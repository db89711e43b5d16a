// The game's few sounds, which are made on the spot.
import storage
import ../rules/scoring { Grade }
import ./speaker { Note, Speaker }

live setting = storage.slot("muted", false)
pub live is_muted = @setting.value

pub fn toggle_mute() { @setting.set(not @is_muted) }

// A browser is likeliest to agree if this is called as the player presses something.
pub fn wake() {
  claim before Speaker.wake() { last is_on() returned true }

  if is_on() { Speaker.wake() }
}

pub fn thwack() {
  sound(Note { pitch: 1500.0, falls_to: 300.0, seconds: 0.06, volume: 0.16 })
  sound(Note { pitch: 190.0, falls_to: 60.0, seconds: 0.16, volume: 0.25 })
}

pub fn ping() {
  sound(Note { pitch: 1320.0, falls_to: 1240.0, seconds: 0.3, volume: 0.05 })
}

// A tune's notes are in semitones above middle C.
table tune(grade: Grade) -> List<Int> {
  :hole_in_one  => [0, 4, 7, 12, 16, 19, 24]
  :eagle        => [0, 4, 7, 12, 16]
  :birdie       => [0, 4, 7, 12]
  :par          => [0, 7]
  :bogey        => [3, 0]
  :double_bogey => [3, 0, -6]
}

const beat = 90ms

pub action announce(grade: Grade) {
  restart if running

  // The audio may still be waking. The tune keeps time meanwhile, and loses the notes that go by.
  (notes, start) = (tune(grade), Clock.monotonic())
  var missed = 0s
  while is_on() and not can_play() and missed < beat * notes.size {
    await sleep(20ms)
    missed = Clock.monotonic() - start
  }

  for index, semitones in notes {
    pitch = 261.63 * (F64(semitones) / 12.0).exp2()
    delay = F64((beat * index - missed).ms()) / 1000.0
    if delay >= 0.0 {
      sound(Note { pitch, falls_to: pitch, seconds: 0.7, volume: 0.12, delay })
    }
  }
}

fn sound(note: Note) {
  claim before Speaker.play(_) { last is_on() returned true }

  // Sleeping audio would save a note up.
  claim before Speaker.play(_) { last Speaker.is_awake() returned true }

  if can_play() { Speaker.play(note) }
}

fn can_play() -> Bool {
  // Even asking opens the audio, the first time.
  claim before Speaker.is_awake() { last is_on() returned true }

  is_on() and Speaker.is_awake()
}

// This looks like a copy of `is_muted`, but the claims here and in playback.stet rest on it. They
// say which calls come before the audio is used, so asking has to be a call.
pub fn is_on() -> Bool {
  claim result == not @is_muted

  not @is_muted
}
