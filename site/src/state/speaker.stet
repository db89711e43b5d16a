// Where a note leaves the page. It's a port so that a test can listen.
import browser

// A note slides from one pitch to another as it dies away.
pub data Note { pitch: F64, falls_to: F64, seconds: F64, volume: F64, delay: F64 = 0.0 }

pub port Speaker {
  is_awake() -> Bool

  // This only asks. The browser may take a while, or refuse.
  wake()
  play(note: Note)
}

pub data WebAudio {}

pub WebAudio is Speaker {
  fn is_awake(self) -> Bool { opened_audio()?.state == :running }
  fn wake(self) { resume_audio() }
  fn play(self, note: Note) { synthesize(note) }
}

// A browser allows sound only after a click or a key press, so this is made when it's first needed.
var audio: AudioContext? = none

fn opened_audio() -> AudioContext? {
  if @audio is none and window.supports("AudioContext") { @audio = AudioContext() }
  @audio
}

action resume_audio() {
  // A browser may never answer, which mustn't stop the next request.
  restart if running

  context = opened_audio() else return

  // After a refusal, the game goes on in silence.
  if context.state != :running {
    await context.resume() catch _ { return }
  }
}

// Every note goes out through this, so that they can all be cut off at once.
var outlet: GainNode? = none

// Audio that's suspended would keep the notes that it hasn't finished, and play them on waking.
task drop_unfinished_notes {
  run while @audio is not none

  context = @audio else return
  context.on_statechange(_ => {
    if context.state != :running and @outlet.take() is some(stale) { stale.disconnect() }
  })
}

fn synthesize(note: Note) {
  context = opened_audio() else return
  start = context.current_time + note.delay
  end = start + note.seconds
  tone = OscillatorNode(context, type: :triangle)
  tone.frequency.set_value_at_time(note.pitch, start)
  tone.frequency.exponential_ramp_to_value_at_time(note.falls_to, end)
  loudness = GainNode(context)
  loudness.gain.set_value_at_time(note.volume, start)
  loudness.gain.exponential_ramp_to_value_at_time(0.001, end)
  tone.connect(loudness)
  output = @outlet else GainNode(context)
  loudness.connect(output)
  output.connect(context.destination)
  @outlet = output
  tone.start(start)
  tone.stop(end)
}
