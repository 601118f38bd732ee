// Which tricks have been done. The browser remembers them.
import json { Json }
import storage
import ./rules/tricks { Trick }

// Tricks are saved by name, so that one can be added or dropped without losing the others.
data Progress { done: List<Text> = [] }
Progress is Json

live saved = storage.slot("eel-party-tricks", Progress {})

pub fn is_done(trick: Trick) -> Bool { @saved.value.done.has(trick.name) }

pub fn mark_done(trick: Trick) {
  @saved.change(it => if not it.done.has(trick.name) { it.done.push(trick.name) })
}
