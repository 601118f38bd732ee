// The eel's body: a rubbery chain of joints that bends when it's pulled, and stays as it's left.
import math { pi }
import ./plane { Capsule, Point, disc, rounding, toward, wrapped }
import ./rod

pub const joint_count = 27
pub const link_length = 16.0
pub const tail_joint = joint_count - 1

// In radians, at any one joint.
pub const sharpest_bend = 0.36

// A joint that's this near to where it's pulled has arrived.
pub const near_enough = 0.01

const pole_radius = 21.0
const wall_margin = 22.0

// The head is the first joint.
pub data Eel { joints: List<Point> } where joints.size == joint_count

// An eel whose body trails from `head` along `angle`. It curls by `curl` radians in all, and
// snakes from side to side by `wave`.
pub fn Eel.posed(head: Point, angle: F64, curl: F64 = 0.0, wave: F64 = 0.0) -> Eel {
  var joints: List<Point> = [head]
  for link in 0..tail_joint {
    along = (F64(link) + 0.5) / F64(tail_joint)
    heading = angle + curl * along + wave * (along * 2.0 * pi).cos()
    joints.push(joints[link] + toward(heading) * link_length)
  }

  Eel { joints }
}

pub fn Eel.head(self) -> Point { @joints[0] }
pub fn Eel.tail(self) -> Point { @joints[tail_joint] }
pub fn Eel.head_pole(self) -> Capsule { disc(@head(), pole_radius) }
pub fn Eel.tail_pole(self) -> Capsule { disc(@tail(), pole_radius) }

// Whether it's in the tank, and neither stretched nor kinked.
pub fn Eel.is_sound(self) -> Bool {
  links = List.filled_by(tail_joint, joint => @joints[joint + 1] - @joints[joint])
  bends = List.filled_by(tail_joint - 1, i => wrapped(links[i + 1].angle() - links[i].angle()))
  @joints.all(joint => joint.is_near(joint.inside_tank(wall_margin)))
    and links.all(link => link.length().is_near(link_length, rounding))
    and bends.all(bend => bend.abs() <= sharpest_bend + rounding)
}

// Half the body's width, which tapers toward the tail.
pub fn girth(joint: Int) -> F64 { 19.0 - 11.0 * (F64(joint) / F64(tail_joint)).powi(2) }

// The piece of the body from this joint to the next.
pub fn Eel.link(self, joint: Int) -> Capsule {
  Capsule { from: @joints[joint], to: @joints[joint + 1], radius: girth(joint) }
}

// The way that the body points at a joint, toward the head.
pub fn Eel.forward(self, joint: Int) -> Point {
  (@joints[max(joint - 1, 0)] - @joints[min(joint + 1, tail_joint)]).direction()
}

pub fn Eel.nearest_joint(self, at: Point) -> Int {
  var nearest = 0
  for joint, place in @joints {
    if place.distance_to(at) < @joints[nearest].distance_to(at) { nearest = joint }
  }

  nearest
}

// How far a point is from the body's edge. It's negative inside.
pub fn Eel.gap_to(self, at: Point) -> F64 {
  var gap = F64.infinity()
  for joint in 0..tail_joint { gap = min(gap, @link(joint).gap_to(at)) }
  gap
}

// The shortest step that takes a disc clear of the body, or near enough.
pub fn Eel.push_on(self, center: Point, radius: F64) -> Point {
  joint = @nearest_joint(center)
  (front, back) = (@link(max(joint - 1, 0)), @link(min(joint, tail_joint - 1)))
  is_front = front.nearest(center).distance_to(center) < back.nearest(center).distance_to(center)
  if is_front { front.push_on(center, radius) } else { back.push_on(center, radius) }
}

// Moves one joint toward `target`, by no more than `reach`. If that's an end, the other end stays
// put until the body is taut, so the eel bows like a rubber rod.
pub fn Eel.pull(edit self, held: Int, target: Point, reach: F64) {
  step = (target.inside_tank(wall_margin) - @joints[held]).limited_to(reach)
  if step.length() < near_enough { return }
  place = @joints[held] + step
  if held == 0 or held == tail_joint { @bow(held, place) } else { @drag_middle(held, place) }
  @slide_into_tank()
}

// Moves the head, and has the body follow in its track. A wall pushes back the whole eel, and not
// just its head, which can therefore still turn in a corner.
pub fn Eel.lead(edit self, head: Point) {
  @joints[0] = head
  @trail(0, tail_joint)
  @slide_into_tank()
}

// Where the body can't bend enough to clear a wall, all of it slides back, so it never crumples.
fn Eel.slide_into_tank(edit self) {
  var shift = Point {}
  for joint in @joints { shift = (joint + shift).inside_tank(wall_margin) - joint }
  for edit joint in @joints { joint += shift }
}

fn Eel.bow(edit self, held: Int, place: Point) {
  other = tail_joint - held
  way = if held == 0 { 1 } else { -1 }
  var headings = List.filled_by(tail_joint, link => {
    (@joints[held + (link + 1) * way] - @joints[held + link * way]).angle()
  })

  rod.bow(edit headings, (@joints[other] - place) / link_length)
  @joints[held] = place
  for link, heading in headings {
    @joints[held + (link + 1) * way] = @joints[held + link * way] + toward(heading) * link_length
  }

  @trail(held, other)
}

// Held by the middle, the eel is carried as far as the walls allow, and sags behind the hand.
fn Eel.drag_middle(edit self, held: Int, wanted: Point) {
  start = @joints[held]
  for edit joint in @joints { joint += wanted - start }
  @slide_into_tank()
  place = @joints[held]
  for edit joint in @joints { joint -= (place - start) * 0.2 }
  @joints[held] = place
  @trail(held, 0)
  @trail(held, tail_joint, heading: (place - @joints[held - 1]).angle())
}

// Works along the body from one joint, putting each of the others a link's length from the last,
// without too sharp a bend, and steering away from the walls. `heading` is that of the link before
// the first.
fn Eel.trail(edit self, from: Int, to: Int, heading: F64? = none) {
  way = if to > from { 1 } else { -1 }
  var last_heading = heading
  for count in 0..(to - from).abs() {
    (leader, follower) = (from + count * way, from + (count + 1) * way)
    wanted = (@joints[follower].inside_tank(wall_margin) - @joints[leader]).angle()
    before = last_heading else wanted
    allowed = before + wrapped(wanted - before).clamp(-sharpest_bend, sharpest_bend)
    @joints[follower] = @joints[leader] + toward(allowed) * link_length
    last_heading = allowed
  }
}

// The eel as it squirms, with a wave of this height running down it. Its ends stay still.
pub fn Eel.wriggled(self, height: F64, phase: F64) -> Eel {
  joints = List.filled_by(joint_count, joint => {
    along = F64(joint) / F64(tail_joint)
    sway = height * (along * pi).sin() * (along * 5.0 * pi - phase).sin()
    @joints[joint] + @forward(joint).quarter_turn() * sway
  })

  Eel { joints }
}
