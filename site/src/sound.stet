// Each bulb rings a note of its own as it flares, and the eel giggles and snores.
import browser
import json { Json }
import storage

// Semitones above middle C. They're from a pentatonic scale, so any of them sound well together.
const bulb_notes = [12, 16, 19, 14, 21, 24, 9, 26, 7, 28, 4, 31]

data Settings { is_muted: Bool = false }
Settings is Json

live settings = storage.slot("eel-party-sound", Settings {})
pub live is_muted = @settings.value.is_muted

// A browser allows sound only after a click or a key press, so this waits for the first tickle.
var audio: AudioContext? = none

pub fn toggle() { @settings.set(Settings { is_muted: not @is_muted }) }

pub fn giggle() {
  for i, note in [19, 24, 21, 26] { ring(note, delay: 0.06 * F64(i), length: 0.09, volume: 0.07) }
}

pub fn snore() {
  for i, note in [-5, -10] { ring(note, delay: 0.2 * F64(i), length: 0.4, volume: 0.12) }
}

// Bulbs that flare together ring one after another.
pub fn chime(bulbs: [Int]) {
  for i, number in bulbs {
    note = bulb_notes[number % bulb_notes.size]
    ring(note, delay: 0.08 * F64(i), length: 1.1, volume: 0.06)
  }
}

pub fn fanfare() {
  for i, note in [12, 16, 19, 24, 19, 24, 28] {
    ring(note, delay: 0.11 * F64(i), length: 0.7, volume: 0.1)
  }
}

fn ring(note: Int, delay: F64 = 0.0, length: F64 = 1.0, volume: F64 = 0.1) {
  if @is_muted { return }
  if @audio is none and window.supports("AudioContext") { @audio = AudioContext() }
  context = @audio else return
  start = context.current_time + delay
  tone = OscillatorNode(context, frequency: 261.63 * (F64(note) / 12.0).exp2(), type: :triangle)
  level = GainNode(context, gain: 0.0)
  level.gain.set_value_at_time(0.0, start)
  level.gain.linear_ramp_to_value_at_time(volume, start + 0.01)
  level.gain.exponential_ramp_to_value_at_time(0.001, start + length)
  tone.connect(level)
  level.connect(context.destination)
  tone.start(start)
  tone.stop(start + length)
}
