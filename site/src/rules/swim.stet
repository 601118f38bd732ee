// How the eel swims when it's left to itself.
import ./eel { Eel }
import ./plane { point, toward, wrapped }

const speed = 135.0

// The eel chases a point that loops round the tank, and weaves as it goes.
pub fn swim(edit eel: Eel, clock: F64, seconds: F64) {
  lure = point(480.0 + 350.0 * (clock * 0.37).sin(), 300.0 + 190.0 * (clock * 0.59).cos())
  heading = eel.forward(0).angle()
  wanted = (lure - eel.head()).angle() + 0.7 * (clock * 3.2).sin()
  turn = wrapped(wanted - heading).clamp(-0.27, 0.27)
  eel.lead(eel.head() + toward(heading + turn) * speed * seconds)
}
