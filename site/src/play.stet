// What the page knows, and the ways in which it changes.
import ./paint/electricity { Lens }
import ./rules/party { party }
import ./rules/tank { Tank }

// A hidden tab gets no frames, so a longer gap than this counts as this many milliseconds.
const longest_frame = 100

pub var tank = Tank(party())
pub var lens = Lens.current

pub fn tickle() { @tank.tickle() }

pub fn look_through(lens: Lens) { @lens = lens }

pub fn set_swimming(is_swimming: Bool) { @tank.is_swimming = is_swimming }

task keep_time {
  var last_frame = (await Window.next_frame()).to_int_clamped()
  loop {
    now = (await Window.next_frame()).to_int_clamped()
    @tank.advance((now - last_frame).clamp(0, longest_frame))
    last_frame = now
  }
}
