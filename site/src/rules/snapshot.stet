// A tank as it's saved. Its ties and wishes count for the Workshop, and for an own trick's start.
// A trick that's in play always takes them from the trick itself.
import json { Json }
import ./eel { Eel, joint_count }
import ./layout { Layout }
import ./own { OwnTrick, is_name }
import ./plane { Point, rounding }
import ./room { Room }
import ./start { Start }
import ./toy { Kind, Tether, Toy, Wish }

data Placed {
  kind: Kind,
  number: Int,
  center: Point,
  angle: F64,
  tether: Tether = :loose,
  wish: Wish? = none,
}

Placed is Json

data Snapshot { joints: List<Point>, toys: List<Placed>, is_eel_tied: Bool = false }
Snapshot is Json { is_saved = true }

data Kept { name: Text, order: Int, start: Snapshot }
Kept is Json { is_saved = true }

pub fn write(layout: Layout) -> Text { json.encode(snapshot_of(layout)) }

pub fn write_trick(trick: OwnTrick) -> Text {
  json.encode(Kept { name: trick.name, order: trick.order, start: snapshot_of(trick.start.layout) })
}

// Returns none if the text can't be read, or if nobody could have kept such a trick.
pub fn read_trick(id: Str, text: Str) -> OwnTrick? {
  kept = try json.try_decode<Kept>(text)
  if not is_name(kept.name) { return none }
  start = Start.of(try with_own_ties(kept.start)) catch _ { return none }
  OwnTrick { id, name: kept.name, order: kept.order, start }
}

fn snapshot_of(layout: Layout) -> Snapshot {
  toys = layout.toys.map(toy => {
    Placed {
      kind: toy.kind,
      number: toy.number,
      center: toy.center,
      angle: toy.angle,
      tether: toy.tether,
      wish: toy.wish,
    }
  })

  Snapshot { joints: layout.eel.joints, toys, is_eel_tied: layout.is_eel_tied }
}

// Returns none if the text can't be read, or if no play could have left this room's tank so.
pub fn read_back(text: Str, room: Room) -> Layout? {
  claim if result is some(layout) and room.has_goal() { layout.keeps_ties_of(room.layout()) }

  // No saved text can make a trick's ties give way.
  claim if result is some(layout) { layout.is_draft == (room is :workshop) }

  snapshot = try json.try_decode<Snapshot>(text)
  if room == :workshop {
    return Layout { ..try with_own_ties(snapshot), is_draft: true }
  }

  var layout = room.layout()
  if not room.has_goal() {
    layout.toys =
      snapshot.toys.map(toy => Toy { kind: toy.kind, number: toy.number, center: toy.center })
  }

  if put_back(edit layout, snapshot) and layout.is_sound() { layout } else { none }
}

fn with_own_ties(snapshot: Snapshot) -> Layout? {
  if snapshot.joints.size != joint_count { return none }
  toys = snapshot.toys.map(toy => {
    Toy {
      kind: toy.kind,
      number: toy.number,
      center: toy.center,
      angle: toy.angle,
      tether: toy.tether,
      wish: toy.wish,
    }
  })

  layout = Layout { eel: Eel { joints: snapshot.joints }, toys, is_eel_tied: snapshot.is_eel_tied }
  if layout.is_sound() { layout } else { none }
}

// Moves whatever is free to move. Returns false if that doesn't make the tank that was saved.
fn put_back(edit layout: Layout, snapshot: Snapshot) -> Bool {
  claim layout.keeps_ties_of(old layout)

  if snapshot.joints.size != joint_count or snapshot.toys.size != layout.toys.size { return false }
  if not layout.is_eel_tied { layout.eel = Eel { joints: snapshot.joints } }
  for i, joint in snapshot.joints {
    if not joint.is_near(layout.eel.joints[i]) { return false }
  }

  for i, saved in snapshot.toys {
    edit toy = layout.toys[i]
    if toy.tether == :loose { toy.center = saved.center }
    if toy.tether != :tied { toy.angle = saved.angle }
    if toy.kind != saved.kind or toy.number != saved.number { return false }
    if not (toy.center.is_near(saved.center) and toy.angle.is_near(saved.angle, rounding)) {
      return false
    }
  }

  true
}
