// What's in play: the open room, its tank, and the attempt to win it. These are the bare changes to
// them, which save nothing and make no sound. The controls go through touches.stet, rooms.stet and
// undo.stet, and time goes through frame_loop.stet.
import ./rules/hand { Grip }
import ./rules/judge { Attempt }
import ./rules/layout { Layout }
import ./rules/plane { Point }
import ./rules/room { Room }
import ./rules/start { Flaw, Start }
import ./rules/tank { Tank }
import ./saves

pub var room = saves.open_room()
pub var tank = Tank(saves.layout_of(@room), pulses: saves.pulses())
pub var attempt = Attempt()

// Whether the tank or the eel has been touched since this room was opened.
pub var is_touched = false

// Why Try it was refused, until the tank is changed.
pub var flaw: Flaw? = none

pub fn enter(room: Room, take layout: Layout) {
  claim @tank.battery == old @tank.battery

  @room = room
  @is_touched = false
  lay_out(layout, Attempt())
}

pub fn lay_out(take layout: Layout, attempt: Attempt) {
  claim @tank.battery == old @tank.battery

  @tank.rearrange(layout)
  @attempt = attempt
  @flaw = none
}

// A trick that's won starts afresh next time.
pub fn layout_to_keep() -> Layout {
  if @attempt.is_won() { @room.layout() } else { @tank.layout }
}

// The tank as the start of a try. Returns none if it has a flaw, which is then on show.
pub fn as_start() -> Start? {
  Start.of(@tank.layout) catch flaw {
    @flaw = flaw
    return none
  }
}

pub fn forget_flaw() { @flaw = none }

// Returns false if the eel is empty.
pub fn tickle() -> Bool {
  @is_touched = true
  @tank.tickle()
}

pub fn set_swimming(is_swimming: Bool) { @tank.is_swimming = is_swimming }

// Returns false if the tank is just as it was.
pub fn adjust(change: fn(edit Layout)) -> Bool {
  @is_touched = true
  layout = @tank.layout
  @tank.adjust(change)
  @tank.layout != layout
}

pub fn take_hold(at: Point, is_finger: Bool) {
  @is_touched = true
  @tank.grip = hand.grab(@tank.layout, at, is_finger: is_finger)
}

pub fn move_hand(at: Point) { @tank.move_hand(at) }

pub fn catch_up() { @tank.catch_up() }

pub fn let_go() -> Grip? { @tank.let_go() }

// Moves on by this many milliseconds.
pub fn advance(time: Size, is_calm: Bool) {
  @tank.set_calm(is_calm)
  @tank.advance(time)
  if @room.has_goal() { @attempt.watch(@tank, time) }
}
