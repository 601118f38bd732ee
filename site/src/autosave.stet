// When things are saved. Call the `at_` function for what has just happened.
//
// saves.stet keeps the tanks, the pulses and the open tab, progress.stet the stars, and sound.stet
// its switch. Each of them has `has_unsaved` while the browser has refused something, and `retry`
// to try that again. The switch and the own tricks are saved there, as they change.
import ./drawer { Clash }
import ./play
import ./progress
import ./rules/battery { Pulses }
import ./saves
import ./sound

// Only a change that the child has made may replace a tank that another tab has saved.
type Work = untouched | saved | changed
var work = Work.untouched

pub live has_unsaved = saves.has_unsaved or progress.has_unsaved or sound.has_unsaved

// The child has changed the open tank, so its next save replaces any other tab's.
pub fn note_change() { @work = :changed }

// After a button or a key has acted on the tank, or opened a room.
pub fn at_touch() {
  claim play.tank.battery == old play.tank.battery

  saves.save_game(play.room, play.tank.battery.pulses, :overwrite)
  saves.retry()
  save_tank()
}

// These two touches also retry the stars and the sound switch. The others can't: both are in slots,
// whose saving may run a handler, so it couldn't be proved that they leave the eel's pulses alone.
pub fn at_tickle_or_letting_go() {
  at_touch()
  progress.retry()
  sound.retry()
}

// A drag that spends a pulse is a touch, but a nap ends even in a tab that nobody touches.
pub fn at_any_change_of_pulses(earlier: Pulses) {
  pulses = play.tank.battery.pulses
  if pulses != earlier {
    saves.save_game(play.room, pulses, if pulses < earlier { :overwrite } else { :give_way })
  }
}

pub fn at_win() {
  progress.mark_done(play.room)
  save_tank()
}

pub fn at_leaving_room() { save_tank() }

// Since the last touch, the eel may have swum on, or something may still be in the hand.
task save_on_leaving_page {
  loop {
    await Window.wait_for(["pagehide"])
    if @work != :untouched { save_tank() }
  }
}

fn save_tank() {
  claim play.tank.battery == old play.tank.battery

  clash: Clash = if @work == :changed { :overwrite } else { :give_way }
  saves.save_tank(play.room, play.layout_to_keep(), clash)
  @work = :saved
}
