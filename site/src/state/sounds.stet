// The game's few sounds, which are made on the spot.
import browser
import storage
import ../rules/scoring { Grade }

live setting = storage.slot("muted", false)
pub live is_muted = @setting.value

// A browser allows sound only after a click or a key press, so this is made for the first note.
var audio: AudioContext? = none

pub fn toggle_mute() { @setting.set(not @is_muted) }

pub fn thwack() {
  sound(Note { pitch: 1500.0, falls_to: 300.0, seconds: 0.06, volume: 0.16 })
  sound(Note { pitch: 190.0, falls_to: 60.0, seconds: 0.16, volume: 0.25 })
}

pub fn ping() {
  sound(Note { pitch: 1320.0, falls_to: 1240.0, seconds: 0.3, volume: 0.05 })
}

// A tune's notes are in semitones above middle C.
table tune(grade: Grade) -> List<Int> {
  :hole_in_one  => [0, 4, 7, 12, 16, 19, 24]
  :eagle        => [0, 4, 7, 12, 16]
  :birdie       => [0, 4, 7, 12]
  :par          => [0, 7]
  :bogey        => [3, 0]
  :double_bogey => [3, 0, -6]
}

pub fn announce(grade: Grade) {
  for index, semitones in tune(grade) {
    pitch = 261.63 * (F64(semitones) / 12.0).exp2()
    sound(Note { pitch, falls_to: pitch, seconds: 0.7, volume: 0.12, delay: F64(index) * 0.09 })
  }
}

// A note slides from one pitch to another as it dies away.
data Note { pitch: F64, falls_to: F64, seconds: F64, volume: F64, delay: F64 = 0.0 }

fn sound(note: Note) {
  if @is_muted { return }
  if @audio is none and window.supports("AudioContext") { @audio = AudioContext() }
  context = @audio else return
  start = context.current_time + note.delay
  end = start + note.seconds
  tone = OscillatorNode(context, type: :triangle)
  tone.frequency.set_value_at_time(note.pitch, start)
  tone.frequency.exponential_ramp_to_value_at_time(note.falls_to, end)
  loudness = GainNode(context)
  loudness.gain.set_value_at_time(note.volume, start)
  loudness.gain.exponential_ramp_to_value_at_time(0.001, end)
  tone.connect(loudness)
  loudness.connect(context.destination)
  tone.start(start)
  tone.stop(end)
}
