// Which tricks have been done. The browser remembers them.
import json { Json }
import storage
import ./rules/room { Room }
import ./saves

// Tricks are saved by name, so that one can be added or dropped without losing the others.
data Progress { done: List<Text> = [] }
Progress is Json

const storage_key = "eel-party-tricks"

live saved = storage.slot(storage_key, Progress {}, shows_notice: false)

// What has happened to tricks since the stars were last saved.
type Change = won(Room) | deleted(Room)
var unsaved: List<Change> = []
pub live has_unsaved = not @unsaved.is_empty()

pub fn is_done(room: Room) -> Bool { @saved.value.done.has(room.key()) }

pub fn mark_done(room: Room) {
  if not saves.may_save(room) { return }
  if not is_done(room) { @unsaved.push(:won(room)) }
  save_changes()
}

pub fn forget(room: Room) {
  if is_done(room) { @unsaved.push(:deleted(room)) }
  save_changes()
}

pub fn retry() { save_changes() }

// A slot that has been refused hears no other tab, so this starts from the text that's stored.
fn save_changes() {
  if @unsaved.is_empty() { return }
  var progress = json.try_decode<Progress>(Storage.get(:local, storage_key) else "")
    else Progress {}
  for change in @unsaved {
    match change {
      :won(room) => {
        progress.remove(room)

        // Another tab may have deleted the trick while its star was waiting.
        if saves.may_save(room) { progress.done.push(room.key()) }
      }
      :deleted(room) => progress.remove(room)
    }
  }

  @saved.set(progress)
  if not @saved.has_failed { @unsaved.clear() }
}

fn Progress.remove(edit self, room: Room) { @done.retain(key => key != room.key()) }
