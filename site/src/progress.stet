// Which tricks have been done. The browser remembers them.
import json { Json }
import storage
import ./rules/room { Room }
import ./saves

// Tricks are saved by name, so that one can be added or dropped without losing the others.
data Progress { done: List<Text> = [] }
Progress is Json

const storage_key = "eel-party-tricks"

live saved = storage.slot(storage_key, Progress {}, shows_notice: false)

// The tricks that have been won or deleted since the stars were last saved.
var unsaved: List<Room> = []
pub live has_failed = not @unsaved.is_empty()

pub fn is_done(room: Room) -> Bool { @saved.value.done.has(room.key()) }

pub fn mark_done(room: Room) {
  if not is_done(room) { @unsaved.push(room) }
  save()
}

pub fn forget(deleted: Room) {
  if is_done(deleted) { @unsaved.push(deleted) }
  save()
}

// A slot that has been refused hears no other tab, so this starts from the text that's stored.
pub fn save() {
  if @unsaved.is_empty() { return }
  var progress = json.try_decode<Progress>(Storage.get(:local, storage_key) else "")
    else Progress {}
  for room in @unsaved {
    progress.done.retain(key => key != room.key())
    if not saves.is_deleted(room) { progress.done.push(room.key()) }
  }

  @saved.set(progress)
  if not @saved.has_failed { @unsaved.clear() }
}
