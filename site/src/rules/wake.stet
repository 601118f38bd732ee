// How the water moves: a slow drift of its own, and the swirls that the eel leaves behind.
import math { pi }
import ./eel { Eel }
import ./plane { Point, point, tank_height, tank_width }

// Times here are in seconds, and speeds are in the tank's units a second.
const swirl_life = 1.5
const time_between_swirls = 0.07
const slowest_stir = 25.0
const fastest_stir = 300.0
const drift_speed = 5.0

const stirring_joints = [0, 7, 13, 19, 26]

// A patch of water that the eel has pushed. It spreads out as it dies down.
pub data Swirl { center: Point, push: Point, age: F64 = 0.0 }

pub fn Swirl.radius(self) -> F64 { 28.0 + 75.0 * @age }

// From 1 for the hardest push when it's new, down to 0.
pub fn Swirl.vigor(self) -> F64 {
  @push.length() / fastest_stir * (1.0 - @age / swirl_life).powi(2)
}

fn Swirl.strength_at(self, at: Point) -> F64 {
  @vigor() * (-(@center.distance_to(at) / (1.3 * @radius())).powi(2)).exp()
}

pub type Wake { pub readonly swirls: List<Swirl>, last_eel: Eel, since_last: F64 }

pub fn Wake.new(take eel: Eel) -> Wake { Wake { swirls: [], last_eel: eel, since_last: 0.0 } }

// The eel has got to where it is in this many seconds.
pub fn Wake.stir(edit self, eel: Eel, seconds: F64) {
  before = replace(edit @last_eel, eel)
  for edit swirl in @swirls { swirl.age += seconds }
  @swirls.retain(swirl => swirl.age < swirl_life)
  @since_last += seconds
  if @since_last < time_between_swirls { return }
  for joint in stirring_joints {
    velocity = (eel.joints[joint] - before.joints[joint]) / seconds
    if velocity.length() < slowest_stir { continue }
    @swirls.push(Swirl { center: eel.joints[joint], push: velocity.limited_to(fastest_stir) })
    @since_last = 0.0
  }
}

// Water is carried along with each push, and shouldered aside by it.
pub fn Wake.flow_at(self, at: Point) -> Point {
  var flow = Point {}
  for swirl in @swirls {
    way = swirl.push.direction() + (at - swirl.center).direction() * 0.4
    flow += way * 45.0 * swirl.strength_at(at)
  }

  flow.limited_to(fastest_stir / 2.0)
}

// How far the ripples have lifted the surface, from -1 to 1.
pub fn Wake.swell_at(self, at: Point) -> F64 {
  math.sum_of(@swirls, swirl => swirl.strength_at(at) * (swirl.age * 9.0).sin()).clamp(-1.0, 1.0)
}

// Two slow eddies side by side, which change direction now and then. Near a wall the water slopes
// gently inward, so that the bulbs don't all end up in the corners.
pub fn drift_at(at: Point, seconds: F64) -> Point {
  (x, y) = (2.0 * pi * at.x / tank_width, pi * at.y / tank_height)
  eddy = point(x.sin() * y.cos(), -x.cos() * y.sin()) * (seconds * 0.25).sin()
  eddy * drift_speed + (at.inside_tank(100.0) - at) * 0.15
}
