import ./helpers { straight, toy_at }
import ./plane { point }

fn layout() -> Layout {
  toys: List<Toy> = [
    toy_at(:spoon, 480.0, 100.0), toy_at(:bulb, 480.0, 100.0), toy_at(:marble, 100.0, 500.0),
  ]
  Layout { eel: straight(), toys }
}

const bulb = ToyId { kind: :bulb, number: 0 }
const spoon = ToyId { kind: :spoon, number: 0 }

fn part_at(x: F64, y: F64) -> Part? { grab(layout(), point(x, y))?.part }

fn dragged(from: Point, to: Point, id: ToyId) -> Toy {
  var moved = layout(), grip = grab(layout(), from) else panic("nothing is there")
  grip.hand = to
  grip.pull(edit moved, 0.02)
  moved.find(id) else panic("the toy has gone")
}

expect part_at(700.0, 270.0) == some(:joint(0))
expect part_at(480.0, 310.0) == some(:joint(13))
expect part_at(250.0, 300.0) == some(:joint(tail_joint))
expect part_at(480.0, 100.0) == some(:middle(bulb))
expect part_at(442.0, 100.0) == some(:end(bulb, true))
expect part_at(410.0, 100.0) == some(:middle(spoon))
expect part_at(565.0, 100.0) == some(:end(spoon, false))
expect part_at(480.0, 400.0) is none
expect part_at(100.0, 445.0) is none
expect grab(layout(), point(100.0, 445.0), is_finger: true)?.part is some(:middle(_))

test "a toy keeps its place under the hand, and can't be carried out of the tank" {
  expect dragged(point(410.0, 105.0), point(310.0, 205.0), spoon).center == point(380.0, 200.0)
  expect dragged(point(480.0, 100.0), point(-500.0, 300.0), bulb).ends().0 == point(4.0, 300.0)
}

test "either whisker swings round to the hand, and the bulb stays where it is" {
  by_first = dragged(point(442.0, 100.0), point(480.0, 200.0), bulb)
  expect by_first.ends().0.distance_to(point(480.0, 138.0)) < 0.001
  by_second = dragged(point(518.0, 100.0), point(480.0, 200.0), bulb)
  expect by_second.ends().1.distance_to(point(480.0, 138.0)) < 0.001
}
