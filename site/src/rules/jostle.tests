import ./helpers { straight, toy_at }
import ./layout { Layout }
import ./plane { Point, point }
import ./tank { Tank }

fn is_reversal(first: Point, second: Point) -> Bool {
  min(first.length(), second.length()) > 1.0 and first.dot(second) < 0.0
}

// Watches twenty frames for a toy that jumps by more than a unit, and back, and forth again.
fn is_shaking(edit tank: Tank) -> Bool {
  var steps = List.filled(tank.layout.toys.size, List<Point>())
  for frame in 0..20 {
    before = tank.layout.toys.map(toy => toy.center)
    tank.advance(16)
    for i, toy in tank.layout.toys {
      steps[i].push(toy.center - before[i])
      if frame < 2 { continue }
      (first, second, third) = (steps[i][frame - 2], steps[i][frame - 1], steps[i][frame])
      if is_reversal(first, second) and is_reversal(second, third) { return true }
    }
  }

  false
}

// This looks twice, since the drift keeps pushing at wedged bulbs, and a jam can give way with a
// jolt at any time.
fn settles(eel: Eel, toys: List<Toy>) -> Bool {
  var tank = Tank(Layout { eel, toys })
  for pause in [3000, 1000] {
    tank.advance(pause)
    if not is_shaking(edit tank) { return true }
  }

  false
}

test "a marble that's dropped in a tight bend of the eel comes to rest" {
  eel = Eel.posed(point(480.0, 250.0), 0.0, wave: 2.0)
  bend = (eel.joints[8] + eel.joints[14]) / 2.0
  expect settles(eel, [toy_at(:marble, bend.x.round(), bend.y.round())])
}

test "bulbs that the eel pins against a wall don't shuffle along it" {
  eel = Eel.posed(point(480.0, 24.0), 0.0, wave: 6.0 / 128.0)
  expect settles(eel, List.filled_by(2, number => {
    Toy { kind: :bulb, number, center: (eel.head() + eel.joints[6 - 4 * number]) / 2.0 }
  }))
}

test "however they're squeezed by the eel, a wall or each other, toys settle and don't shake" (
  placed: [(Kind, u8, u8); 3],
  curl: u8,
  wave: u8,
  depth: u8,
) {
  set_time_limit(120s)
  head = point(480.0, 22.0 + F64(depth))
  eel = Eel.posed(head, 0.0, curl: F64(curl) / 36.0, wave: F64(wave) / 128.0)

  // Each toy is dropped halfway between two of the eel's joints.
  toys = List.filled_by(3, number => {
    (kind, from, to) = placed[number]
    var toy = Toy { kind, number, center: (eel.joints[from % 27] + eel.joints[to % 27]) / 2.0 }
    toy.keep_in_tank()
    toy
  })

  expect settles(eel, toys)
}

test "a toy that's dropped on the eel gets right out from under it, if there's room" (
  is_bulb: Bool,
  joint: u8,
  offset: (i8, i8),
  curl: u8,
) {
  set_time_limit(120s)
  eel = Eel.posed(point(280.0, 200.0), 0.0, curl: F64(curl) / 85.0)
  place = eel.joints[joint % 27] + point(F64(offset.0), F64(offset.1)) / 4.0
  (kind, radius) = if is_bulb { (Kind.bulb, 17.0) } else { (Kind.marble, 27.0) }
  var tank = Tank(Layout { eel, toys: [Toy { kind, center: place }] })
  tank.advance(500)
  expect eel.gap_to(tank.layout.toys[0].center) > radius - 1.0
}

// Carries each marble to its place and drops it. Returns the least distance between two of them.
fn closest_after_dropping(places: [Point]) -> F64 {
  var tank = Tank(Layout { eel: straight() })
  for place in places {
    tank.adjust((edit layout) => if layout.add(:marble) is some(id) { layout.move(id, place) })
    tank.advance(500)
  }

  var closest = F64.infinity()
  for i, marble in tank.layout.toys {
    for other in tank.layout.toys[..i] {
      closest = min(closest, marble.center.distance_to(other.center))
    }
  }

  closest
}

test "two marbles that are pushed into the same corner roll apart" {
  expect closest_after_dropping([point(960.0, 600.0), point(960.0, 600.0)]) > 53.0
}

test "marbles that are dropped in one spot roll apart, by any wall or in open water" {
  place = point(each(0.0, 200.0, 480.0, 960.0), each(0.0, 150.0, 300.0, 600.0))
  expect closest_after_dropping(List.filled(each(2, 3), place)) > 53.0
}
