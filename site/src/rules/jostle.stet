// How the toys float, and bump into things.
import math
import ./eel { Eel }
import ./plane { Capsule, Point, toward, wrapped }
import ./toy { Kind, Toy, globe_radius }
import ./wake { Wake, drift_at }

// A bulb takes about this many seconds to catch up with the water.
const lag = 0.3

// The water pulls on both whiskers. What they share carries the bulb, and the rest turns it.
pub fn float(edit bulb: Toy, wake: Wake, clock: F64, seconds: F64) {
  (first, second) = bulb.ends()
  at_first = wake.flow_at(first) + drift_at(first, clock)
  at_second = wake.flow_at(second) + drift_at(second, clock)
  twist = (at_second - at_first).dot(toward(bulb.angle).quarter_turn()) / bulb.kind.reach
  share = min(1.0, seconds / lag)
  bulb.velocity += ((at_first + at_second) / 2.0 - bulb.velocity) * share
  bulb.spin += (twist - bulb.spin) * share
  bulb.center += bulb.velocity * seconds
  bulb.angle = wrapped(bulb.angle + bulb.spin * seconds)
}

// Moves one toy clear of whatever it has run into. The eel swims over spoons.
pub fn bump(edit toys: [Toy], moved: Int, eel: Eel) {
  kind = toys[moved].kind
  if kind == :spoon { return }
  radius = if kind == :bulb { globe_radius + 6.0 } else { kind.reach }
  var obstacles = List<Capsule>()
  for i, other in toys {
    if i != moved and is_stopped_by(kind, other.kind) { obstacles.append(other.shapes()) }
  }

  edit toy = toys[moved]
  toy.keep_in_tank()
  start = toy.center
  var clear = start
  for shape in obstacles { clear += shape.push_on(clear, radius) * 0.5 }
  clear += eel.push_on(clear, radius)
  if clear == start { return }

  // In a tight spot, clearing one thing runs into another. So the toy takes only as much of the
  // step as is worth its length, and isn't thrown back and forth.
  var least_cost = squeeze(start, radius, obstacles, eel)
  for halvings in 0..8 {
    var tried = Toy { ..toy, center: start + (clear - start) * 0.5.powi(halvings) }
    tried.keep_in_tank()
    cost = squeeze(tried.center, radius, obstacles, eel) + tried.center.distance_to(start).powi(2)
    if cost < least_cost {
      least_cost = cost
      toy.center = tried.center
    }
  }
}

// How badly a disc overlaps what's around it. The eel counts for most, so it can shove a crowd.
fn squeeze(center: Point, radius: F64, obstacles: [Capsule], eel: Eel) -> F64 {
  by_toys = math.sum_of(obstacles, shape => max(0.0, radius - shape.gap_to(center)).powi(2))
  by_toys + 4.0 * max(0.0, radius - eel.gap_to(center)).powi(2)
}

// Nothing moves a spoon, which lies flat under the bulbs, and bulbs are too light to move a marble.
table is_stopped_by(moved: Kind, other: Kind) -> Bool {
  :bulb   | :bulb or :marble  => true
  :marble | :spoon or :marble => true
  _       | _                 => false
}
