// Going from room to room: by a tab, by Copy to Workshop or Try it, or by keeping or deleting a
// trick.
import ./autosave
import ./picking
import ./play
import ./progress
import ./rules/layout { Layout }
import ./rules/own { OwnTrick }
import ./rules/room { Room }
import ./saves
import ./screen
import ./undo

// The tank of each room that has been left, by the room's key. It's this browser tab's own, so it
// holds even if the browser refused to save it, or another tab has saved over it.
var shelf = Map<Text, Layout>()

pub fn begin(room: Room) {
  claim play.tank.battery == old play.tank.battery

  if room == play.room { return }
  leave()
  play.enter(room, @shelf.get(room.key()) else saves.layout_of(room))
  picking.pick_first_bulb()
  screen.look_through(screen.first_lens(room))
  autosave.at_touch()
}

fn leave() {
  if play.room.is_remembered() { @shelf[play.room.key()] = play.layout_to_keep() }
  autosave.at_leaving_room()
  undo.end_offer()
}

pub fn copy_to_workshop() {
  claim play.tank.battery == old play.tank.battery

  draft = Layout { ..play.tank.layout, is_draft: true }
  begin(:workshop)
  undo.replace_tank(draft)
}

pub fn begin_try() {
  claim play.tank.battery == old play.tank.battery

  if play.as_start() is some(start) { begin(:trial(start)) }
}

// Keeps the start of a try that's been won, and opens it as a trick.
pub fn keep(name: Str) {
  claim play.tank.battery == old play.tank.battery
  claim before saves.keep(_, kept) {
    play.attempt.is_won() and play.room is :trial(tried) and identical(kept, tried)
  }

  if play.room is :trial(start) and play.attempt.is_won() { begin(:own(saves.keep(name, start))) }
}

pub fn delete(trick: OwnTrick) {
  begin(:workshop)
  if saves.delete(trick) { progress.forget(:own(trick)) }
}
