// What the page knows, and the ways in which it changes.
import ./paint/electricity { Lens }
import ./picking
import ./progress
import ./rules/battery { Pulses }
import ./rules/flares { Flares }
import ./rules/frame { Frame }
import ./rules/hand { Part }
import ./rules/judge { Attempt }
import ./rules/layout { Layout }
import ./rules/own { OwnTrick }
import ./rules/plane { Point, wrapped }
import ./rules/room { Room }
import ./rules/start { Flaw, Start }
import ./rules/tank { Tank }
import ./rules/toy { Kind, Tether, ToyId, Wish }
import ./saves
import ./sound
import ./speech

// A hidden tab gets no frames, so a longer gap than this counts as this many milliseconds.
const longest_frame = 100

pub var room = saves.open_room()
pub var tank = Tank(saves.layout_of(@room), pulses: saves.pulses())
pub var attempt = Attempt()

var flares = Flares {}

// The tank of each room that has been left, by the room's key.
var shelf = Map<Text, Layout>()

// Only a change that the child has made may replace a tank that another tab has saved.
type Work = untouched | saved | changed
var work = Work.untouched

// The tank as it was before Start over or Copy to Workshop, for as long as Undo is on offer.
data Before { layout: Layout, attempt: Attempt }
var before: Before? = none
pub live can_undo = @before is not none

// Why Try it was refused, until the tank is changed.
pub var flaw: Flaw? = none

// Whether the tank or the eel has been touched since this room was opened.
pub var is_touched = false

pub var lens = first_lens(@room)

// The canvas's size, in its own pixels.
pub var frame = Frame { width: 0.0, height: 0.0 }

pub fn tickle() {
  claim Tank.tickle.calls.size == 1

  @is_touched = true
  if @tank.tickle() {
    speech.hush()
    sound.giggle()
  } else {
    speech.say("I need a rest!")
    sound.snore()
  }

  save_all()
}

pub fn look_through(lens: Lens) { @lens = lens }

pub fn set_swimming(is_swimming: Bool) {
  @tank.is_swimming = is_swimming
  save()
}

pub fn resize(frame: Frame) { @frame = frame }

fn adjust(change: fn(edit Layout)) {
  @is_touched = true
  layout = @tank.layout
  @tank.adjust(change)
  if @tank.layout != layout { note_change() }
  save()
}

// The child has moved, turned, added or taken out something, or changed a wish or a tie.
fn note_change() {
  @work = :changed
  @before = none
  @flaw = none
}

pub fn move_picked(step: Point) {
  if picking.pick is some(:joint(joint)) {
    object_to(:joint(joint))
    target = @tank.layout.eel.joints[joint] + step
    adjust((edit layout) => layout.pull_eel(joint, target, step.length()))
  } else if picking.toy is some(toy) {
    object_to(:middle(toy.id()))
    adjust((edit layout) => layout.move(toy.id(), toy.center + step))
  }
}

pub fn add_toy(kind: Kind) {
  var added: ToyId? = none
  adjust((edit layout) => added = layout.add(kind))
  if added is some(id) { picking.pick_toy(id) }
}

pub fn remove_picked() {
  some(:toy(id)) = picking.pick else return
  picking.pick_nothing()
  adjust((edit layout) => layout.remove(id))
}

pub fn turn_picked(degrees: F64) {
  toy = picking.toy else return

  // It isn't even a touch, and no tie is to blame.
  if not toy.kind.can_turn() { return }
  object_to(:end(toy.id(), false))
  angle = wrapped(toy.angle + degrees.to_radians())
  adjust((edit layout) => layout.turn(toy.id(), angle))
}

pub fn set_wish(id: ToyId, wish: Wish?) { adjust((edit layout) => layout.set_wish(id, wish)) }

pub fn set_tether(id: ToyId, tether: Tether) {
  adjust((edit layout) => layout.set_tether(id, tether))
}

pub fn set_eel_tied(is_tied: Bool) { adjust((edit layout) => layout.set_eel_tied(is_tied)) }

pub fn begin(room: Room) {
  claim @tank.battery == old @tank.battery

  if room == @room { return }
  if @room.is_remembered() { @shelf[@room.key()] = layout_to_keep() }
  save_tank()
  @room = room
  @is_touched = false
  @before = none
  lay_out(@shelf.get(room.key()) else saves.layout_of(room))
  @lens = first_lens(room)
  save()
}

pub fn begin_try() {
  claim @tank.battery == old @tank.battery

  start = Start.of(@tank.layout) catch flaw {
    @flaw = flaw
    return
  }

  begin(:trial(start))
}

// Keeps the start of a try that's been won, and opens it as a trick.
pub fn keep(name: Str) {
  claim @tank.battery == old @tank.battery
  claim before saves.keep(_, kept) {
    @attempt.is_won() and @room is :trial(tried) and identical(kept, tried)
  }

  if @room is :trial(start) and @attempt.is_won() { begin(:own(saves.keep(name, start))) }
}

pub fn delete(trick: OwnTrick) {
  begin(:workshop)
  if saves.delete(trick) { progress.forget(:own(trick)) }
}

// The lullaby is easiest with the lines of equal voltage in sight.
fn first_lens(room: Room) -> Lens {
  if room == :given(:lullaby) { :voltage } else { :current }
}

// Whether the browser has refused anything that's still unsaved.
pub live has_unsaved = saves.has_unsaved or progress.has_unsaved or sound.has_unsaved

// Each touch saves the game.
fn save() {
  claim @tank.battery == old @tank.battery

  saves.save_game(@room, @tank.battery.pulses, :overwrite)
  saves.retry()
  save_tank()
}

// A tickle or a drag also tries again with any star or sound switch that was refused.
fn save_all() {
  save()
  progress.retry()
  sound.retry()
}

// A drag that spends a pulse is a touch, but a nap ends even in a tab that nobody touches.
fn save_pulses(earlier: Pulses) {
  pulses = @tank.battery.pulses
  if pulses != earlier {
    saves.save_game(@room, pulses, if pulses < earlier { :overwrite } else { :give_way })
  }
}

fn save_tank() {
  claim @tank.battery == old @tank.battery

  saves.save_tank(@room, layout_to_keep(), if @work == :changed { :overwrite } else { :give_way })
  @work = :saved
}

// A trick that's won starts afresh next time.
fn layout_to_keep() -> Layout {
  if @attempt.is_won() { @room.layout() } else { @tank.layout }
}

pub fn start_over() {
  claim @tank.battery == old @tank.battery

  replace_tank(@room.layout())
}

pub fn copy_to_workshop() {
  claim @tank.battery == old @tank.battery

  draft = Layout { ..@tank.layout, is_draft: true }
  begin(:workshop)
  replace_tank(draft)
}

// Offers to undo this.
fn replace_tank(take layout: Layout) {
  claim @tank.battery == old @tank.battery

  // While the offer stands, nothing has been changed, so there's no newer work to keep.
  if @before is none { @before = Before { layout: @tank.layout, attempt: @attempt } }

  lay_out(layout)
  @work = :changed
  save()
}

pub fn undo() {
  claim @tank.battery == old @tank.battery

  back = @before.take() else return
  lay_out(back.layout)

  // A win comes back with its tank, but a count that was under way starts again.
  if back.attempt.is_won() { @attempt = back.attempt }

  @work = :changed
  save()
}

fn lay_out(take layout: Layout) {
  claim @tank.battery == old @tank.battery

  @tank.rearrange(layout)
  @attempt = Attempt()
  @flaw = none
  picking.pick_first_bulb()
}

// Returns false if there's nothing there to hold.
pub fn take_hold(at: Point, is_finger: Bool) -> Bool {
  @is_touched = true
  @tank.grip = hand.grab(@tank.layout, at, is_finger: is_finger)
  grip = @tank.grip else return false
  if grip.part.toy() is some(id) { picking.pick_toy(id) }
  true
}

pub fn move_hand(at: Point) {
  pulses = @tank.battery.pulses
  @tank.move_hand(at)
  save_pulses(pulses)
  if @tank.grip is some(grip) and not object_to(grip.part) { note_change() }
}

// Returns true if a tie holds this back, and then the eel says so.
fn object_to(part: Part) -> ignorable Bool {
  speech.say(part.objection(@tank.layout) else return false)
  true
}

// A tap on the eel tickles it.
pub fn let_go(is_tap: Bool) {
  grip = @tank.let_go() else return
  if is_tap and grip.part is :joint(_) { tickle() } else { save_all() }
}

fn advance(time: Size) {
  @tank.set_calm(Window.matches_media("(prefers-reduced-motion: reduce)"))
  pulses = @tank.battery.pulses
  @tank.advance(time)
  save_pulses(pulses)
  glows = @tank.layout.all(:bulb).map(bulb => (bulb.number, @tank.reading(bulb).glow()))
  sound.chime(@flares.watch(glows))
  was_won = @attempt.is_won()
  if @room.has_goal() { @attempt.watch(@tank, time) }
  if @attempt.is_won() and not was_won {
    progress.mark_done(@room)
    save_tank()
    sound.fanfare()
  }
}

task keep_time {
  // An eel that was left empty doesn't ask for a tickle.
  if @tank.battery.pulses == 0 { speech.hush() }
  var last_frame = (await Window.next_frame()).to_int_clamped()
  loop {
    now = (await Window.next_frame()).to_int_clamped()

    // Time runs slow on a very slow screen, but a held eel mustn't take longer to settle there.
    if now - last_frame > 2 * longest_frame { @tank.catch_up() }
    advance((now - last_frame).clamp(0, longest_frame))
    last_frame = now
  }
}

// Since the last touch, the eel may have swum on, or something may still be in the hand.
task save_on_leaving {
  loop {
    await Window.wait_for(["pagehide"])
    if @work != :untouched { save_tank() }
  }
}
