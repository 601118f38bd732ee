// The one way in which the page makes a sound. It's a port, so that tests can listen.
import browser

// `note` is in semitones above middle C, and the times are in seconds.
pub data Tone { note: Int, delay: F64, length: F64, volume: F64 }

pub port Speaker {
  play(tone: Tone)

  // Stops every tone that has been sent, whether or not it has begun.
  silence()
}

// A browser allows sound only after a click or a key press, so this waits for the first tickle.
var audio: AudioContext? = none

// Every tone goes through this, so unplugging it stops them all.
var outlet: GainNode? = none

pub data WebAudio {}

pub WebAudio is Speaker {
  fn play(self, tone: Tone) {
    if open_audio() is some(context) { sound(context, tone) }
  }

  fn silence(self) { unplug() }
}

fn open_audio() -> AudioContext? {
  if @audio is none and window.supports("AudioContext") { @audio = AudioContext() }
  @audio
}

fn plug_in(context: AudioContext) -> GainNode {
  if @outlet is some(outlet) { return outlet }
  fresh = GainNode(context)
  fresh.connect(context.destination)
  @outlet = fresh
  fresh
}

fn unplug() {
  if @outlet.take() is some(outlet) { outlet.disconnect() }
}

fn sound(context: AudioContext, tone: Tone) {
  start = context.current_time + tone.delay
  frequency = 261.63 * (F64(tone.note) / 12.0).exp2()
  wave = OscillatorNode(context, frequency: frequency, type: :triangle)
  level = GainNode(context, gain: 0.0)
  level.gain.set_value_at_time(0.0, start)
  level.gain.linear_ramp_to_value_at_time(tone.volume, start + 0.01)
  level.gain.exponential_ramp_to_value_at_time(0.001, start + tone.length)
  wave.connect(level)
  level.connect(plug_in(context))
  wave.start(start)
  wave.stop(start + tone.length)
}
