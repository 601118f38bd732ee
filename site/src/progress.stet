// Which tricks have been done. The browser remembers them.
import json { Json }
import storage
import ./rules/room { Room }

// Tricks are saved by name, so that one can be added or dropped without losing the others.
data Progress { done: List<Text> = [] }
Progress is Json

live saved = storage.slot("eel-party-tricks", Progress {})

pub fn is_done(room: Room) -> Bool { @saved.value.done.has(room.key()) }

pub fn mark_done(room: Room) {
  @saved.change(it => if not it.done.has(room.key()) { it.done.push(room.key()) })
}

pub fn forget(room: Room) {
  if is_done(room) {
    @saved.change(it => it.done.retain(key => key != room.key()))
  }
}
