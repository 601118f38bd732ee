// Taking hold of things in the tank, and moving them.
import math { pi }
import ./eel { Eel, near_enough, tail_joint }
import ./layout { Layout }
import ./plane { Point, wrapped }
import ./toy { Kind, Toy, ToyId }

// How far from a thing a press may land and still catch it.
const pointer_slack = 12.0
const finger_slack = 32.0

// The size of a whisker's bead, or of the tip of a spoon's handle.
const tip_radius = 6.0

// The eel has two sizes. Its reach from a joint says whether a press can catch it at all. That's
// generous, so that the thin tail, the hat and the fins are easy to catch in open water.
const body_reach = 20.0
const end_reach = 34.0

// Its outline says whether it's nearer than a toy. That's just the solid body, and the head and the
// tail as they're painted, so that a toy which lies beside it keeps its own presses.
const head_radius = 28.0
const tail_radius = 16.0

// The eel is rubbery and a little heavy, so it follows a hand at this many units a second.
const eel_speed = 1500.0

// In this many milliseconds the eel can cross the whole tank. If it hasn't reached the hand by
// then, a wall is in the way, and more pulling would only make it writhe.
pub const longest_strain = 800

// A hand that stays within this many units of one spot is still, since a finger trembles.
const tremor = 5.0

// A toy is carried by its middle, and turned by an end. `is_first` says which of `Toy.ends`.
pub type Part = joint(Int) | middle(ToyId) | end(ToyId, is_first: Bool)

pub fn Part.toy(self) -> ToyId? {
  match self {
    :joint(_) => none
    :middle(id) | :end(id, _) => id
  }
}

// What the buttons and the keys act on. Only the keys can pick one of the eel's joints.
pub type Pick = toy(ToyId) | joint(Int)

// `offset` is from the hand to the part, so that nothing jumps as it's picked up.
// `strain` is how long the eel has fallen short of the hand, since the hand came to `spot`.
pub data Grip {
  part: Part,
  hand: Point,
  offset: Point,
  has_moved: Bool = false,
  spot: Point = Point {},
  strain: Int = 0,
}

// Whether the hand has begun to carry, bend or turn something that's still in the tank.
pub fn Grip.is_drag(self, layout: Layout) -> Bool {
  // Only a maker can drag what's tied, and a bulb that swivels can be turned but not carried.
  claim result
    == (@has_moved and match @part {
      :joint(_) => layout.is_draft or not layout.is_eel_tied
      :middle(id) => layout.find(id) is some(toy) and (layout.is_draft or toy.tether == :loose)
      :end(id, _) => layout.find(id) is some(toy) and (layout.is_draft or toy.tether != :tied)
    })

  if @part.toy() is some(id) and layout.find(id) is none { return false }
  @has_moved and @part.objection(layout) is none
}

// What a press may be meant for.
type Thing = eel | toy(Toy)

// Takes hold of what's at a point. A finger is blunt, so if it misses, it gets what's nearby.
pub fn grab(layout: Layout, at: Point, is_finger: Bool = false) -> Grip? {
  things = topmost_first(layout, at)
  if grab_first(layout, things, at, pointer_slack) is some(grip) { return grip }
  if is_finger { grab_first(layout, things, at, finger_slack) } else { none }
}

fn grab_first(layout: Layout, things: [Thing], at: Point, slack: F64) -> Grip? {
  for thing in things {
    grip = match thing {
      :eel => grab_eel(layout.eel, at, slack)
      :toy(toy) => grab_toy(toy, at, slack)
    }

    if grip is not none { return grip }
  }

  none
}

// A press goes to the first of these that it can reach: the bulb that's on top, the nearer of the
// eel and the nearest toy, and then the other of those. If it's on both, the eel comes first.
fn topmost_first(layout: Layout, at: Point) -> List<Thing> {
  toy = nearest_toy(layout, at) else return [:eel]
  (eel_miss, toy_miss) = (miss_of(gap_to_eel(layout.eel, at)), miss_of(gap_to(toy, at)))
  var things: List<Thing> = if eel_miss <= toy_miss { [:eel, :toy(toy)] } else { [:toy(toy), :eel] }
  if top_bulb(layout, at, min(eel_miss, toy_miss)) is some(bulb) { things.insert(0, :toy(bulb)) }
  things
}

// A gap is negative inside a thing, but a press that's on it has missed by nothing, however deep.
fn miss_of(gap: F64) -> F64 { max(0.0, gap) }

// Of toys that are as near as each other, one that's tied gives way to one that can be moved. Then
// it goes by their kinds, and last by their order in the tank.
fn nearest_toy(layout: Layout, at: Point) -> Toy? {
  nearest = try indexes_of(layout.toys).min_by(index => {
    toy = layout.toys[index]
    (miss_of(gap_to(toy, at)), layout.hold_on(toy) == :tied, rank_of(toy.kind), index)
  })

  layout.toys[nearest]
}

// A marble lies on a spoon. A bulb is last, since `top_bulb` gives it its own chance.
table rank_of(kind: Kind) -> Int {
  :marble => 0
  :spoon  => 1
  :bulb   => 2
}

// A floating bulb is small, and lies over everything, so it counts even if something else is
// nearer. Any other counts only if it can be moved, and the press misses nothing by less. Of those
// that count, this is the nearest, and then the first in the tank.
fn top_bulb(layout: Layout, at: Point, least_miss: F64) -> Toy? {
  bulbs = layout.all(:bulb).filter(bulb => {
    bulb.tether == :loose or layout.hold_on(bulb) != :tied and gap_to(bulb, at) <= least_miss
  })

  bulbs[try indexes_of(bulbs).min_by(index => (gap_to(bulbs[index], at), index))]
}

fn indexes_of(toys: [Toy]) -> List<Int> { List.filled_by(toys.size, index => index) }

fn grab_eel(eel: Eel, at: Point, slack: F64) -> Grip? {
  nearest = eel.nearest_joint(at)

  // A press near an end is meant for that end.
  joint = if nearest <= 2 { 0 } else if nearest >= tail_joint - 2 { tail_joint } else { nearest }
  reach = if 0 < joint < tail_joint { body_reach } else { end_reach }
  if eel.joints[nearest].distance_to(at) > reach + slack { return none }
  Grip { part: :joint(joint), hand: at, offset: eel.joints[joint] - at }
}

fn grab_toy(toy: Toy, at: Point, slack: F64) -> Grip? {
  (first, second) = toy.ends()
  is_first = first.distance_to(at) < second.distance_to(at)
  end = if is_first { first } else { second }
  is_handle = toy.kind == :bulb or toy.kind == :spoon and not is_first
  if is_handle and end.distance_to(at) < slack + tip_radius {
    return Grip { part: :end(toy.id(), is_first), hand: at, offset: end - at }
  }

  if gap_to(toy, at) > slack { return none }
  Grip { part: :middle(toy.id()), hand: at, offset: toy.center - at }
}

fn gap_to(toy: Toy, at: Point) -> F64 {
  (first, second) = toy.ends()
  var gap = F64.infinity()
  if toy.kind == :bulb {
    gap = min(first.distance_to(at), second.distance_to(at)) - tip_radius
  }

  for shape in toy.shapes() { gap = min(gap, shape.gap_to(at)) }
  gap
}

fn gap_to_eel(eel: Eel, at: Point) -> F64 {
  to_head = eel.head().distance_to(at) - head_radius
  to_tail = eel.tail().distance_to(at) - tail_radius
  min(eel.gap_to(at), min(to_head, to_tail))
}

// Brings what's held toward the hand, for this many milliseconds.
pub fn Grip.pull(edit self, edit layout: Layout, time: Size) {
  claim old layout.is_draft or layout.keeps_ties_of(old layout)
  claim old @has_moved or identical(layout, old layout)

  if not @has_moved { return }
  target = @hand + @offset
  match @part {
    :joint(joint) => {
      if @hand.distance_to(@spot) > tremor {
        @spot = @hand
        @strain = 0
      }

      if @strain >= longest_strain { return }
      layout.pull_eel(joint, target, eel_speed * F64(time) / 1000.0)
      if layout.eel.joints[joint].distance_to(target) >= near_enough { @strain += time }
    }
    :middle(id) => layout.move(id, target)
    :end(id, is_first) => {
      toy = layout.find(id) else return
      layout.turn(id, wrapped((target - toy.center).angle() + (if is_first { pi } else { 0.0 })))
    }
  }
}

// What the eel says if this can't be moved.
pub fn Part.objection(self, layout: Layout) -> Text? {
  id = @toy() else return if layout.holds_eel() { "I’m tied up!" } else { none }
  match layout.hold_on(try layout.find(id)) {
    :tied => "That {id.kind.name} is tied down!"
    :swivels if self is :middle(_) => "Turn it by a whisker!"
    else => none
  }
}
