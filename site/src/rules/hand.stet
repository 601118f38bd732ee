// Taking hold of things in the tank, and moving them.
import math { pi }
import ./eel { Eel, tail_joint }
import ./layout { Layout }
import ./plane { Point, wrapped }
import ./toy { Toy, ToyId }

// How far from a thing a press may land and still catch it.
const pointer_slack = 12.0
const finger_slack = 32.0

// The eel is rubbery and a little heavy, so it follows a hand at this many units a second.
const eel_speed = 1500.0

// A toy is carried by its middle, and turned by an end. `is_first` says which of `Toy.ends`.
pub type Part = joint(Int) | middle(ToyId) | end(ToyId, is_first: Bool)

pub fn Part.toy(self) -> ToyId? {
  match self {
    :joint(_) => none
    :middle(id) | :end(id, _) => id
  }
}

// `offset` is from the hand to the part, so that nothing jumps as it's picked up.
pub data Grip { part: Part, hand: Point, offset: Point }

// Takes hold of what's at a point. A finger is blunt, so if it misses, it gets what's nearby.
pub fn grab(layout: Layout, at: Point, is_finger: Bool = false) -> Grip? {
  if grab_topmost(layout, at, pointer_slack) is some(grip) { return grip }
  if is_finger { grab_topmost(layout, at, finger_slack) } else { none }
}

// A bulb that's tied gives way to whatever is under it.
fn grab_topmost(layout: Layout, at: Point, slack: F64) -> Grip? {
  bulbs = layout.all(:bulb)
  untied = bulbs.filter(bulb => bulb.tether != :tied)
  if grab_toy(untied, at, slack) is some(grip) { return grip }
  if grab_eel(layout.eel, at, slack) is some(grip) { return grip }
  if grab_toy(layout.all(:marble), at, slack) is some(grip) { return grip }
  if grab_toy(layout.all(:spoon), at, slack) is some(grip) { return grip }
  grab_toy(bulbs, at, slack)
}

fn grab_eel(eel: Eel, at: Point, slack: F64) -> Grip? {
  nearest = eel.nearest_joint(at)

  // A press near an end is meant for that end, whose hat or fin sticks out.
  joint = if nearest <= 2 { 0 } else if nearest >= tail_joint - 2 { tail_joint } else { nearest }
  reach = if 0 < joint < tail_joint { 20.0 } else { 34.0 }
  if eel.joints[nearest].distance_to(at) > reach + slack { return none }
  Grip { part: :joint(joint), hand: at, offset: eel.joints[joint] - at }
}

fn grab_toy(toys: [Toy], at: Point, slack: F64) -> Grip? {
  toy = try toys.min_by(toy => gap_to(toy, at))
  if gap_to(toy, at) > slack { return none }
  (first, second) = toy.ends()
  is_first = first.distance_to(at) < second.distance_to(at)
  end = if is_first { first } else { second }
  is_handle = toy.kind == :bulb or toy.kind == :spoon and not is_first
  if is_handle and end.distance_to(at) < slack + 6.0 {
    Grip { part: :end(toy.id(), is_first), hand: at, offset: end - at }
  } else {
    Grip { part: :middle(toy.id()), hand: at, offset: toy.center - at }
  }
}

fn gap_to(toy: Toy, at: Point) -> F64 {
  (first, second) = toy.ends()
  var gap = min(first.distance_to(at), second.distance_to(at)) - 6.0
  if toy.kind == :marble { gap = F64.infinity() }
  for shape in toy.shapes() { gap = min(gap, shape.gap_to(at)) }
  gap
}

// Brings what's held to the hand.
pub fn Grip.pull(self, edit layout: Layout, seconds: F64) {
  target = @hand + @offset
  match @part {
    :joint(joint) => layout.pull_eel(joint, target, eel_speed * seconds)
    :middle(id) => layout.move(id, target)
    :end(id, is_first) => {
      toy = layout.find(id) else return
      layout.turn(id, wrapped((target - toy.center).angle() + (if is_first { pi } else { 0.0 })))
    }
  }
}

// What the eel says if this can't be dragged.
pub fn Grip.objection(self, layout: Layout) -> Text? {
  id = @part.toy() else return if layout.is_eel_tied { "I’m tied up!" } else { none }
  match (try layout.find(id)).tether {
    :tied => "That bulb is tied down!"
    :swivels if @part is :middle(_) => "Turn it by a whisker!"
    else => none
  }
}
