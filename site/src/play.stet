// What the page knows, and the ways in which it changes.
import ./paint/electricity { Lens }
import ./rules/hand
import ./rules/party { party }
import ./rules/plane { Point, wrapped }
import ./rules/tank { Tank }
import ./rules/toy { Kind, ToyId }

// A hidden tab gets no frames, so a longer gap than this counts as this many milliseconds.
const longest_frame = 100

const first_bulb = ToyId { kind: :bulb, number: 0 }

pub var tank = Tank(party())
pub var lens = Lens.current

// The toy that was touched last, which the meter and the keys act on.
pub var chosen: ToyId? = first_bulb
pub live chosen_toy = if @chosen is some(id) { @tank.layout.find(id) } else { none }

pub fn tickle() { @tank.tickle() }

pub fn look_through(lens: Lens) { @lens = lens }

pub fn set_swimming(is_swimming: Bool) { @tank.is_swimming = is_swimming }

pub fn choose(id: ToyId) { @chosen = id }

pub fn add_toy(kind: Kind) {
  if @tank.layout.add(kind) is some(id) { choose(id) }
}

pub fn remove_chosen() {
  if @chosen.take() is some(id) { @tank.layout.remove(id) }
}

pub fn turn_chosen(degrees: F64) {
  toy = @chosen_toy else return
  @tank.layout.turn(toy.id(), wrapped(toy.angle + degrees.to_radians()))
}

pub fn start_over() {
  @tank.rearrange(party())
  @chosen = first_bulb
}

// Returns false if there's nothing there to hold.
pub fn take_hold(at: Point) -> Bool {
  @tank.grip = hand.grab(@tank.layout, at)
  grip = @tank.grip else return false
  if grip.part.toy() is some(id) { choose(id) }
  true
}

pub fn move_hand(at: Point) {
  if edit @tank.grip is some(grip) { grip.hand = at }
}

// A tap on the eel tickles it.
pub fn let_go(is_tap: Bool) {
  grip = @tank.let_go() else return
  if is_tap and grip.part is :joint(_) { tickle() }
}

task keep_time {
  var last_frame = (await Window.next_frame()).to_int_clamped()
  loop {
    now = (await Window.next_frame()).to_int_clamped()
    @tank.advance((now - last_frame).clamp(0, longest_frame))
    last_frame = now
  }
}
