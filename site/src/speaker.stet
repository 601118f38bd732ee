// The one way in which the page makes a sound. It's a port, so that tests can listen.
import browser

// `note` is in semitones above middle C, and the times are in seconds.
pub data Tone { note: Int, delay: F64, length: F64, volume: F64 }

pub port Speaker {
  play(tone: Tone)
}

// A browser allows sound only after a click or a key press, so this waits for the first tickle.
var audio: AudioContext? = none

pub data WebAudio {}

pub WebAudio is Speaker {
  fn play(self, tone: Tone) {
    if open_audio() is some(context) { sound(context, tone) }
  }
}

fn open_audio() -> AudioContext? {
  if @audio is none and window.supports("AudioContext") { @audio = AudioContext() }
  @audio
}

fn sound(context: AudioContext, tone: Tone) {
  start = context.current_time + tone.delay
  frequency = 261.63 * (F64(tone.note) / 12.0).exp2()
  wave = OscillatorNode(context, frequency: frequency, type: :triangle)
  level = GainNode(context, gain: 0.0)
  level.gain.set_value_at_time(0.0, start)
  level.gain.linear_ramp_to_value_at_time(tone.volume, start + 0.01)
  level.gain.exponential_ramp_to_value_at_time(0.001, start + tone.length)
  wave.connect(level)
  level.connect(context.destination)
  wave.start(start)
  wave.stop(start + tone.length)
}
