// Start over, and the offer to undo that or Copy to Workshop.
import ./autosave
import ./picking
import ./play
import ./rules/judge { Attempt }
import ./rules/layout { Layout }

// The tank as it was before it was replaced, for as long as Undo is on offer.
data Before { layout: Layout, attempt: Attempt }
var before: Before? = none
pub live is_on_offer = @before is not none

pub fn end_offer() { @before = none }

pub fn start_over() {
  claim play.tank.battery == old play.tank.battery

  replace_tank(play.room.layout())
}

// Offers to undo this.
pub fn replace_tank(take layout: Layout) {
  claim play.tank.battery == old play.tank.battery

  // While the offer stands, nothing has been changed, so there's no newer work to keep.
  if @before is none {
    @before = Before { layout: play.tank.layout, attempt: play.attempt }
  }

  put_in_play(layout, Attempt())
}

pub fn bring_back() {
  claim play.tank.battery == old play.tank.battery

  back = @before.take() else return

  // A win comes back with its tank, but a count that was under way starts again.
  put_in_play(back.layout, if back.attempt.is_won() { back.attempt } else { Attempt() })
}

fn put_in_play(take layout: Layout, attempt: Attempt) {
  play.lay_out(layout, attempt)
  picking.pick_first_bulb()
  autosave.note_change()
  autosave.at_touch()
}
