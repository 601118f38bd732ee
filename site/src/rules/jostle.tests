import ./helpers { toy_at }
import ./layout { Layout }
import ./plane { Point, point }
import ./tank { Tank }

// Gives the toys three seconds to settle. Then counts the frames, out of twenty, in which one of
// them jumps by more than a unit straight back the way that it came.
fn count_shakes(eel: Eel, toys: List<Toy>) -> Int {
  var tank = Tank(Layout { eel, toys }), last_steps = List.filled(toys.size, Point {}), shakes = 0
  tank.advance(3000)
  for _ in 0..20 {
    before = tank.layout.toys.map(toy => toy.center)
    tank.advance(16)
    for i, toy in tank.layout.toys {
      step = toy.center - before[i]
      if min(step.length(), last_steps[i].length()) > 1.0 and step.dot(last_steps[i]) < 0.0 {
        shakes += 1
      }

      last_steps[i] = step
    }
  }

  shakes
}

test "a marble that's dropped in a tight bend of the eel comes to rest" {
  eel = Eel.posed(point(480.0, 250.0), 0.0, wave: 2.0)
  bend = (eel.joints[8] + eel.joints[14]) / 2.0
  expect count_shakes(eel, [toy_at(:marble, bend.x.round(), bend.y.round())]) == 0
}
