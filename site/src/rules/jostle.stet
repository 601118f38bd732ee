// How the toys float, and bump into things.
import ./eel { Eel }
import ./plane { toward, wrapped }
import ./toy { Kind, Toy, globe_radius }
import ./wake { Wake, drift_at }

// A bulb takes about this many seconds to catch up with the water.
const lag = 0.3

// The water pulls on both whiskers. What they share carries the bulb, and the rest turns it.
pub fn float(edit bulb: Toy, wake: Wake, clock: F64, seconds: F64) {
  (first, second) = bulb.ends()
  at_first = wake.flow_at(first) + drift_at(first, clock)
  at_second = wake.flow_at(second) + drift_at(second, clock)
  twist = (at_second - at_first).dot(toward(bulb.angle).quarter_turn()) / bulb.kind.reach
  share = min(1.0, seconds / lag)
  bulb.velocity += ((at_first + at_second) / 2.0 - bulb.velocity) * share
  bulb.spin += (twist - bulb.spin) * share
  bulb.center += bulb.velocity * seconds
  bulb.angle = wrapped(bulb.angle + bulb.spin * seconds)
}

// Moves one toy clear of whatever it has run into. The eel swims over spoons.
pub fn bump(edit toys: [Toy], moved: Int, eel: Eel) {
  kind = toys[moved].kind
  if kind == :spoon { return }
  radius = if kind == :bulb { globe_radius + 6.0 } else { kind.reach }
  var center = toys[moved].center
  for i, other in toys {
    if i == moved or not is_stopped_by(kind, other.kind) { continue }
    for shape in other.shapes() { center += shape.push_on(center, radius) * 0.5 }
  }

  center += eel.push_on(center, radius)
  toys[moved].center = center
  toys[moved].keep_in_tank()
}

// Nothing moves a spoon, which lies flat under the bulbs, and bulbs are too light to move a marble.
table is_stopped_by(moved: Kind, other: Kind) -> Bool {
  :bulb   | :bulb or :marble  => true
  :marble | :spoon or :marble => true
  _       | _                 => false
}
