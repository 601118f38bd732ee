// A tank as it's saved. Its ties and wishes count for the Workshop, and for an own trick's start.
// Free play has none, and a trick that's in play always takes them from the trick itself.
import json { Json }
import ./eel { Eel, joint_count }
import ./layout { Layout }
import ./own { OwnTrick, is_name }
import ./plane { Point, rounding }
import ./room { Room }
import ./start { Start }
import ./toy { Kind, Tether, Toy, Wish }

data Placed {
  kind: Kind,
  number: Int,
  center: Point,
  angle: F64,
  tether: Tether = :loose,
  wish: Wish? = none,
}

Placed is Json

data Snapshot { joints: List<Point>, toys: List<Placed>, is_eel_tied: Bool = false }
Snapshot is Json { is_saved = true }

data Kept { name: Text, order: Int, start: Snapshot }
Kept is Json { is_saved = true }

pub fn write(layout: Layout) -> Text { json.encode(snapshot_of(layout)) }

pub fn write_trick(trick: OwnTrick) -> Text {
  json.encode(Kept { name: trick.name, order: trick.order, start: snapshot_of(trick.start.layout) })
}

// Returns none if the text can't be read, or if nobody could have kept such a trick.
pub fn read_trick(id: Str, text: Str) -> OwnTrick? {
  kept = try json.try_decode<Kept>(text)
  layout = try layout_of(kept.start)
  if not (is_name(kept.name) and layout.is_sound()) { return none }
  start = Start.of(layout) catch _ { return none }
  OwnTrick { id, name: kept.name, order: kept.order, start }
}

fn snapshot_of(layout: Layout) -> Snapshot {
  toys = layout.toys.map(toy => {
    Placed {
      kind: toy.kind,
      number: toy.number,
      center: toy.center,
      angle: toy.angle,
      tether: toy.tether,
      wish: toy.wish,
    }
  })

  Snapshot { joints: layout.eel.joints, toys, is_eel_tied: layout.is_eel_tied }
}

// Just what the snapshot says, which may not be a sound tank. Returns none if it has no whole eel.
fn layout_of(snapshot: Snapshot) -> Layout? {
  if snapshot.joints.size != joint_count { return none }
  toys = snapshot.toys.map(toy => {
    Toy {
      kind: toy.kind,
      number: toy.number,
      center: toy.center,
      angle: toy.angle,
      tether: toy.tether,
      wish: toy.wish,
    }
  })

  Layout { eel: Eel { joints: snapshot.joints }, toys, is_eel_tied: snapshot.is_eel_tied }
}

// Returns none if the text can't be read, or if no play could have left this room's tank so.
pub fn read_back(text: Str, room: Room) -> Layout? {
  claim if result is some(layout) and room.has_goal() { layout.keeps_ties_of(room.layout()) }

  // No saved text can make a trick's ties give way.
  claim if result is some(layout) { layout.is_draft == (room is :workshop) }

  saved = try layout_of(try json.try_decode<Snapshot>(text))
  layout = match room {
    :workshop => Layout { ..saved, is_draft: true }
    :given(:party) => untied(saved)
    else => try moved_to_match(room.layout(), saved)
  }

  if layout.is_sound() { layout } else { none }
}

fn untied(layout: Layout) -> Layout {
  toys = layout.toys.map(toy => Toy { ..toy, tether: :loose, wish: none })
  Layout { eel: layout.eel, toys }
}

// Moves whatever a trick leaves free to move. Returns none if that doesn't make the saved tank.
fn moved_to_match(start: Layout, saved: Layout) -> Layout? {
  claim if result is some(layout) { layout.keeps_ties_of(start) }

  if saved.toys.size != start.toys.size { return none }
  var layout = start
  if not layout.is_eel_tied { layout.eel = saved.eel }
  for i, joint in saved.eel.joints {
    if not joint.is_near(layout.eel.joints[i]) { return none }
  }

  for i, wanted in saved.toys {
    edit toy = layout.toys[i]
    if toy.tether == :loose { toy.center = wanted.center }
    if toy.tether != :tied { toy.angle = wanted.angle }
    if toy.id() != wanted.id() { return none }
    if not (toy.center.is_near(wanted.center) and toy.angle.is_near(wanted.angle, rounding)) {
      return none
    }
  }

  layout
}
