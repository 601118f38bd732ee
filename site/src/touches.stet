// What the child does to the open tank, by the pointer, the buttons or the keys.
import ./autosave
import ./picking
import ./play
import ./rules/hand { Part }
import ./rules/layout { Layout }
import ./rules/plane { Point, wrapped }
import ./rules/tank { Tank }
import ./rules/toy { Kind, Tether, ToyId, Wish }
import ./sound
import ./speech
import ./undo

pub fn tickle() {
  claim Tank.tickle.calls.size == 1

  if play.tickle() {
    speech.hush()
    sound.giggle()
  } else {
    speech.say("I need a rest!")
    sound.snore()
  }

  autosave.at_tickle_or_letting_go()
}

pub fn set_swimming(is_swimming: Bool) {
  play.set_swimming(is_swimming)
  autosave.at_touch()
}

// Returns false if there's nothing there to hold.
pub fn take_hold(at: Point, is_finger: Bool) -> Bool {
  play.take_hold(at, is_finger)
  grip = play.tank.grip else return false
  if grip.part.toy() is some(id) { picking.pick_toy(id) }
  true
}

pub fn move_hand(at: Point) {
  pulses = play.tank.battery.pulses
  play.move_hand(at)
  autosave.at_any_change_of_pulses(pulses)
  if play.tank.grip is some(grip) and not object_to(grip.part) { note_change() }
}

// A tap on the eel tickles it.
pub fn let_go(is_tap: Bool) {
  grip = play.let_go() else return
  if is_tap and grip.part is :joint(_) { tickle() } else { autosave.at_tickle_or_letting_go() }
}

pub fn move_picked(step: Point) {
  if picking.pick is some(:joint(joint)) {
    object_to(:joint(joint))
    target = play.tank.layout.eel.joints[joint] + step
    adjust((edit layout) => layout.pull_eel(joint, target, step.length()))
  } else if picking.toy is some(toy) {
    object_to(:middle(toy.id()))
    adjust((edit layout) => layout.move(toy.id(), toy.center + step))
  }
}

pub fn turn_picked(degrees: F64) {
  toy = picking.toy else return

  // It isn't even a touch, and no tie is to blame.
  if not toy.kind.can_turn() { return }
  object_to(:end(toy.id(), false))
  angle = wrapped(toy.angle + degrees.to_radians())
  adjust((edit layout) => layout.turn(toy.id(), angle))
}

pub fn remove_picked() {
  some(:toy(id)) = picking.pick else return
  picking.pick_nothing()
  adjust((edit layout) => layout.remove(id))
}

pub fn add_toy(kind: Kind) {
  var added: ToyId? = none
  adjust((edit layout) => added = layout.add(kind))
  if added is some(id) { picking.pick_toy(id) }
}

pub fn set_wish(id: ToyId, wish: Wish?) { adjust((edit layout) => layout.set_wish(id, wish)) }

pub fn set_tether(id: ToyId, tether: Tether) {
  adjust((edit layout) => layout.set_tether(id, tether))
}

pub fn set_eel_tied(is_tied: Bool) { adjust((edit layout) => layout.set_eel_tied(is_tied)) }

fn adjust(change: fn(edit Layout)) {
  if play.adjust(change) { note_change() }
  autosave.at_touch()
}

// The child has moved, turned, added or taken out something, or changed a wish or a tie.
fn note_change() {
  autosave.note_change()
  undo.end_offer()
  play.forget_flaw()
}

// Returns true if a tie holds this back, and then the eel says so.
fn object_to(part: Part) -> ignorable Bool {
  speech.say(part.objection(play.tank.layout) else return false)
  true
}
