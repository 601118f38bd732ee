// Each bulb rings a note of its own as it flares, and the eel giggles and snores.
import json { Json }
import storage
import ./speaker { Speaker, Tone }

// Semitones above middle C. They're from a pentatonic scale, so any of them sound well together.
const bulb_notes = [12, 16, 19, 14, 21, 24, 9, 26, 7, 28, 4, 31]

data Settings { is_muted: Bool = false }
Settings is Json

live settings = storage.slot("eel-party-sound", Settings {}, shows_notice: false)
pub live is_muted = @settings.value.is_muted
pub live has_unsaved = @settings.has_failed

pub fn toggle() { @settings.set(Settings { is_muted: not @is_muted }) }

pub fn retry() {
  if @has_unsaved { @settings.set(@settings.value) }
}

// A tune is sent all at once, so some of it may be still to come. Another tab can mute this one.
task stop_tunes {
  run while @is_muted

  Speaker.silence()
}

pub fn giggle() {
  for i, note in [19, 24, 21, 26] { ring(note, delay: 0.06 * F64(i), length: 0.09, volume: 0.07) }
}

pub fn snore() {
  for i, note in [-5, -10] { ring(note, delay: 0.2 * F64(i), length: 0.4, volume: 0.12) }
}

// Bulbs that flare together ring one after another.
pub fn chime(bulbs: [Int]) {
  for i, number in bulbs {
    note = bulb_notes[number % bulb_notes.size]
    ring(note, delay: 0.08 * F64(i), length: 1.1, volume: 0.06)
  }
}

pub fn fanfare() {
  for i, note in [12, 16, 19, 24, 19, 24, 28] {
    ring(note, delay: 0.11 * F64(i), length: 0.7, volume: 0.1)
  }
}

fn ring(note: Int, delay: F64 = 0.0, length: F64 = 1.0, volume: F64 = 0.1) {
  claim before Speaker.play(_) { not @is_muted }

  if not @is_muted { Speaker.play(Tone { note, delay, length, volume }) }
}
