import ./plane { point }
import ./swim { swim }

fn level_eel() -> Eel { Eel.posed(point(680.0, 300.0), pi, wave: 0.3) }

fn drag(edit eel: Eel, joint: Int, target: Point) {
  for _ in 0..90 { eel.pull(joint, target, 14.0) }
}

fn sharpest(eel: Eel) -> F64 {
  var most = 0.0
  for joint in 1..tail_joint {
    before = (eel.joints[joint] - eel.joints[joint - 1]).angle()
    after = (eel.joints[joint + 1] - eel.joints[joint]).angle()
    most = max(most, wrapped(after - before).abs())
  }

  most
}

test "bringing the head toward the tail curls the body, and leaves the tail where it was" {
  var eel = level_eel()
  tail = eel.tail()
  drag(edit eel, 0, point(400.0, 300.0))
  expect eel.head().distance_to(point(400.0, 300.0)) < 0.1
  expect eel.tail().distance_to(tail) < 20.0
  expect eel.joints.any(joint => (joint.y - 300.0).abs() > 90.0)
  expect sharpest(eel) <= sharpest_bend + 1e-9
}

test "an eel that's pulled taut is towed" {
  var eel = level_eel()
  drag(edit eel, 0, point(900.0, 300.0))
  expect eel.tail().distance_to(point(484.0, 300.0)) < 5.0
}

test "an eel that's held still keeps its shape" {
  var eel = level_eel()
  drag(edit eel, 13, level_eel().joints[13])
  expect eel == level_eel()
}

test "a wriggle moves the middle and not the ends" {
  wriggling = level_eel().wriggled(10.0, 0.0)
  expect wriggling.head().distance_to(level_eel().head()) < 1e-9
  expect wriggling.tail().distance_to(level_eel().tail()) < 1e-9
  expect wriggling.joints[13].distance_to(level_eel().joints[13]).is_near(10.0, 1e-9)
}

type Joint = Int where 0 <= it < joint_count

// Drags a joint toward a place in the tank, or beyond its walls.
fn tug(edit eel: Eel, joint: Joint, x: u8, y: u8) {
  for _ in 0..30 {
    eel.pull(joint, point(F64(x) * 5.0 - 150.0, F64(y) * 4.0 - 200.0), 30.0)
  }
}

fn expect_whole(eel: Eel) {
  for place in eel.joints { expect 0.0 < place.x < 960.0 and 0.0 < place.y < 600.0 }
  for link in 0..tail_joint {
    expect eel.joints[link].distance_to(eel.joints[link + 1]).is_near(link_length, 1e-6)
  }

  expect sharpest(eel) <= sharpest_bend + 1e-6
}

test "however it's dragged, the eel stays in the tank and never stretches or crumples" (
  drags: List<(Joint, u8, u8)>,
) {
  var eel = level_eel()
  for (joint, x, y) in drags {
    tug(edit eel, joint, x, y)
    expect_whole(eel)
  }
}

test "wherever it's left, a swimming eel keeps going, and stays whole" (
  drags: [(Joint, u8, u8); 2],
  head: (u8, u8),
  start: u8,
  is_screen_fast: Bool,
) {
  set_time_limit(120s)
  var eel = level_eel(), clock = F64(start)
  for (joint, x, y) in drags { tug(edit eel, joint, x, y) }
  tug(edit eel, 0, head.0, head.1)
  step = if is_screen_fast { 8 } else { 20 }

  // In each stretch of five seconds, it gets well away from where it was.
  for _ in 0..2 {
    from = eel.head()
    var furthest = 0.0
    for _ in 0..5000 / step {
      clock += F64(step) / 1000.0
      swim(edit eel, clock, F64(step) / 1000.0)
      furthest = max(furthest, eel.head().distance_to(from))
    }

    expect furthest > 80.0
    expect_whole(eel)
  }
}

test "even an eel that's dead straight bows when it's pushed" {
  var eel = Eel.posed(point(680.0, 300.0), pi)
  drag(edit eel, tail_joint, point(560.0, 300.0))
  expect eel.head().distance_to(point(680.0, 300.0)) < 20.0
}

test "the head can be pulled right into a corner, and then holds still" {
  var eel = level_eel()
  drag(edit eel, 0, point(2000.0, 2000.0))
  expect eel.head().distance_to(point(938.0, 578.0)) < 1.0
  drag(edit eel, 0, point(700.0, 578.0))
  expect eel.head().distance_to(point(700.0, 578.0)) < 1.0
}

test "an eel that's shoved into a corner by its middle doesn't shake" {
  var eel = level_eel()
  drag(edit eel, 13, point(2000.0, 2000.0))
  settled = copy eel
  eel.pull(13, point(2000.0, 2000.0), 14.0)
  for joint, place in eel.joints { expect place.distance_to(settled.joints[joint]) < 1.0 }
}
