// Taking hold of things in the tank, and moving them.
import math { pi }
import ./eel { Eel, near_enough, tail_joint }
import ./layout { Layout }
import ./plane { Point, wrapped }
import ./toy { Toy, ToyId }

// How far from a thing a press may land and still catch it.
const pointer_slack = 12.0
const finger_slack = 32.0

// The size of a whisker's bead, or of the tip of a spoon's handle.
const tip_radius = 6.0

// The eel is rubbery and a little heavy, so it follows a hand at this many units a second.
const eel_speed = 1500.0

// In this many milliseconds the eel can cross the whole tank. If it hasn't reached the hand by
// then, a wall is in the way, and more pulling would only make it writhe.
pub const longest_strain = 800

// A hand that stays within this many units of one spot is still, since a finger trembles.
const tremor = 5.0

// A toy is carried by its middle, and turned by an end. `is_first` says which of `Toy.ends`.
pub type Part = joint(Int) | middle(ToyId) | end(ToyId, is_first: Bool)

pub fn Part.toy(self) -> ToyId? {
  match self {
    :joint(_) => none
    :middle(id) | :end(id, _) => id
  }
}

// `offset` is from the hand to the part, so that nothing jumps as it's picked up.
// `strain` is how long the eel has fallen short of the hand, since the hand came to `spot`.
pub data Grip {
  part: Part,
  hand: Point,
  offset: Point,
  has_moved: Bool = false,
  spot: Point = Point {},
  strain: Int = 0,
}

// Whether the hand has begun to carry, bend or turn something that's still in the tank.
pub fn Grip.is_drag(self, layout: Layout) -> Bool {
  // Only a maker can drag what's tied, and a bulb that swivels can be turned but not carried.
  claim result
    == (@has_moved and match @part {
      :joint(_) => layout.is_draft or not layout.is_eel_tied
      :middle(id) => layout.find(id) is some(toy) and (layout.is_draft or toy.tether == :loose)
      :end(id, _) => layout.find(id) is some(toy) and (layout.is_draft or toy.tether != :tied)
    })

  if @part.toy() is some(id) and layout.find(id) is none { return false }
  @has_moved and @part.objection(layout) is none
}

// Takes hold of what's at a point. A finger is blunt, so if it misses, it gets what's nearby.
pub fn grab(layout: Layout, at: Point, is_finger: Bool = false) -> Grip? {
  if grab_topmost(layout, at, pointer_slack) is some(grip) { return grip }
  if is_finger { grab_topmost(layout, at, finger_slack) } else { none }
}

// A floating bulb is small, and lies over everything, so it catches even a near miss. Otherwise a
// press gets the first thing that it's on, or else the nearest. A bulb that can be moved comes
// first. A toy that's tied comes last, so that it gives way to whatever is under it.
fn grab_topmost(layout: Layout, at: Point, slack: F64) -> Grip? {
  bulbs = layout.all(:bulb)
  on_eel = grab_eel(layout.eel, at, slack)
  toys = (layout.all(:marble) + layout.all(:spoon) + bulbs).sorted_by(
    toy => layout.hold_on(toy) == :tied
  )
  nearest = toys.min_by(toy => max(0.0, gap_to(toy, at))) else return on_eel
  eel_gap = gap_to_eel(layout.eel, at)
  least_gap = max(0.0, min(eel_gap, gap_to(nearest, at)))
  on_top = bulbs
    .filter(bulb => {
      bulb.tether == :loose or layout.hold_on(bulb) != :tied and gap_to(bulb, at) <= least_gap
    })
    .min_by(bulb => gap_to(bulb, at))
  if on_top is some(bulb) and grab_toy(bulb, at, slack) is some(grip) { return grip }
  if on_eel is not none and eel_gap <= least_gap { return on_eel }
  if grab_toy(nearest, at, slack) is some(grip) { grip } else { on_eel }
}

fn grab_eel(eel: Eel, at: Point, slack: F64) -> Grip? {
  nearest = eel.nearest_joint(at)

  // A press near an end is meant for that end, whose hat or fin sticks out.
  joint = if nearest <= 2 { 0 } else if nearest >= tail_joint - 2 { tail_joint } else { nearest }
  reach = if 0 < joint < tail_joint { 20.0 } else { 34.0 }
  if eel.joints[nearest].distance_to(at) > reach + slack { return none }
  Grip { part: :joint(joint), hand: at, offset: eel.joints[joint] - at }
}

fn grab_toy(toy: Toy, at: Point, slack: F64) -> Grip? {
  (first, second) = toy.ends()
  is_first = first.distance_to(at) < second.distance_to(at)
  end = if is_first { first } else { second }
  is_handle = toy.kind == :bulb or toy.kind == :spoon and not is_first
  if is_handle and end.distance_to(at) < slack + tip_radius {
    return Grip { part: :end(toy.id(), is_first), hand: at, offset: end - at }
  }

  if gap_to(toy, at) > slack { return none }
  Grip { part: :middle(toy.id()), hand: at, offset: toy.center - at }
}

fn gap_to(toy: Toy, at: Point) -> F64 {
  (first, second) = toy.ends()
  var gap = F64.infinity()
  if toy.kind == :bulb {
    gap = min(first.distance_to(at), second.distance_to(at)) - tip_radius
  }

  for shape in toy.shapes() { gap = min(gap, shape.gap_to(at)) }
  gap
}

// The head and the tail are painted wider than the body is there.
fn gap_to_eel(eel: Eel, at: Point) -> F64 {
  min(eel.gap_to(at), min(eel.head().distance_to(at) - 28.0, eel.tail().distance_to(at) - 16.0))
}

// Brings what's held toward the hand, for this many milliseconds.
pub fn Grip.pull(edit self, edit layout: Layout, time: Size) {
  claim old layout.is_draft or layout.keeps_ties_of(old layout)
  claim old @has_moved or identical(layout, old layout)

  if not @has_moved { return }
  target = @hand + @offset
  match @part {
    :joint(joint) => {
      if @hand.distance_to(@spot) > tremor {
        @spot = @hand
        @strain = 0
      }

      if @strain >= longest_strain { return }
      layout.pull_eel(joint, target, eel_speed * F64(time) / 1000.0)
      if layout.eel.joints[joint].distance_to(target) >= near_enough { @strain += time }
    }
    :middle(id) => layout.move(id, target)
    :end(id, is_first) => {
      toy = layout.find(id) else return
      layout.turn(id, wrapped((target - toy.center).angle() + (if is_first { pi } else { 0.0 })))
    }
  }
}

// What the eel says if this can't be moved.
pub fn Part.objection(self, layout: Layout) -> Text? {
  id = @toy() else return if layout.holds_eel() { "I’m tied up!" } else { none }
  match layout.hold_on(try layout.find(id)) {
    :tied => "That {id.kind.name} is tied down!"
    :swivels if self is :middle(_) => "Turn it by a whisker!"
    else => none
  }
}
