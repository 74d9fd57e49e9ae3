// Each finger has a note of its own, so a gait is also a tune.
import browser
import storage
import ./rules/finger { Finger }

live muting = storage.slot("is_muted", false)
pub live is_muted = @muting.value

// A browser allows sound only after a click or a key press, so this is made for the first note.
var audio: AudioContext? = none

pub fn toggle() { @muting.set(not @is_muted) }

// These are all in one pentatonic scale, so no chord clashes.
table pitch_of(finger: Finger) -> F64 {
  :little => 440.0
  :ring   => 392.0
  :middle => 329.6
  :index  => 261.6
  :thumb  => 196.0
}

pub fn pluck(finger: Finger) { ring(pitch_of(finger), seconds: 0.25, loudness: 0.08) }
pub fn clink() { ring(1568.0, seconds: 0.12, loudness: 0.06) }
pub fn thud(loudness: F64) { ring(70.0, seconds: 0.35, loudness: loudness * 0.4) }
pub fn chime() { run_up([659.3, 784.0, 1046.5]) }
pub fn fanfare() { run_up([392.0, 523.3, 659.3, 784.0, 1046.5, 1318.5]) }

fn run_up(pitches: [F64]) {
  for i, pitch in pitches {
    ring(pitch, seconds: 0.6, loudness: 0.09, delay: F64(i) * 0.11)
  }
}

fn ring(frequency: F64, seconds: F64, loudness: F64, delay: F64 = 0.0) {
  if @is_muted { return }
  if @audio is none and window.supports("AudioContext") { @audio = AudioContext() }
  context = @audio else return
  if context.state == :suspended { wake() }
  start = context.current_time + delay
  tone = OscillatorNode(context, frequency: frequency, type: :triangle)
  volume = GainNode(context, gain: 0.0)
  volume.gain.set_value_at_time(0.0, start)
  volume.gain.linear_ramp_to_value_at_time(loudness, start + 0.005)
  volume.gain.exponential_ramp_to_value_at_time(0.0005, start + seconds)
  tone.connect(volume)
  volume.connect(context.destination)
  tone.start(start)
  tone.stop(start + seconds)
}

// A browser doesn't count the start of a touch as a click, so a context made then begins asleep.
action wake() {
  skip if running

  if @audio is some(context) { await context.resume() }
}
