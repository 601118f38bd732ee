import ./helpers { straight, toy_at }
import ./plane { point, toward }
import ./toy { Tether }

fn layout() -> Layout {
  toys: List<Toy> = [
    toy_at(:spoon, 480.0, 100.0), toy_at(:bulb, 480.0, 100.0), toy_at(:marble, 100.0, 500.0),
  ]
  Layout { eel: straight(), toys }
}

const bulb = ToyId { kind: :bulb, number: 0 }
const spoon = ToyId { kind: :spoon, number: 0 }

fn part_at(x: F64, y: F64) -> Part? { grab(layout(), point(x, y))?.part }

fn dragged(from: Point, to: Point, id: ToyId) -> Toy {
  var moved = layout(), grip = grab(layout(), from) else panic("nothing is there")
  grip.hand = to
  grip.has_moved = true
  grip.pull(edit moved, 20)
  moved.find(id) else panic("the toy has gone")
}

expect part_at(700.0, 270.0) == some(:joint(0))
expect part_at(480.0, 310.0) == some(:joint(13))
expect part_at(250.0, 300.0) == some(:joint(tail_joint))
expect part_at(480.0, 100.0) == some(:middle(bulb))
expect part_at(442.0, 100.0) == some(:end(bulb, true))
expect part_at(410.0, 100.0) == some(:middle(spoon))
expect part_at(565.0, 100.0) == some(:end(spoon, false))
expect part_at(480.0, 400.0) is none
expect part_at(100.0, 445.0) is none
expect grab(layout(), point(100.0, 445.0), is_finger: true)?.part is some(:middle(_))

test "a toy keeps its place under the hand, and can't be carried out of the tank" {
  expect dragged(point(410.0, 105.0), point(310.0, 205.0), spoon).center == point(380.0, 200.0)
  expect dragged(point(480.0, 100.0), point(-500.0, 300.0), bulb).ends().0 == point(4.0, 300.0)
}

test "either whisker swings round to the hand, and the bulb stays where it is" {
  by_first = dragged(point(442.0, 100.0), point(480.0, 200.0), bulb)
  expect by_first.ends().0.distance_to(point(480.0, 138.0)) < 0.001
  by_second = dragged(point(518.0, 100.0), point(480.0, 200.0), bulb)
  expect by_second.ends().1.distance_to(point(480.0, 138.0)) < 0.001
}

// Each toy is on the point that's pressed, and its number is its place in the tank.
fn winner_of(toys: [(Kind, Tether)]) -> Int? {
  heap = List.filled_by(toys.size, number => {
    Toy { ..toy_at(toys[number].0, 480.0, 100.0), number, tether: toys[number].1 }
  })

  grab(Layout { eel: straight(), toys: heap }, point(480.0, 100.0))?.part.toy()?.number
}

test "of toys in a heap, a press gets what can be moved, then goes by kind, then takes the first" {
  expect winner_of([(:spoon, :loose), (:marble, :loose), (:bulb, :swivels)]) == 2
  expect winner_of([(:bulb, :tied), (:spoon, :loose), (:marble, :loose)]) == 2
  expect winner_of([(:bulb, :tied), (:marble, :tied), (:spoon, :loose)]) == 2
  expect winner_of([(:bulb, :tied), (:spoon, :tied), (:marble, :tied)]) == 2
  expect winner_of([(:bulb, :tied), (:spoon, :tied)]) == 1
  for kind in Kind.all { expect winner_of([(kind, :loose), (kind, :loose)]) == 0 }
}

// The straight eel's outline, from its measurements. It's negative inside.
fn gap_to_straight_eel(at: Point) -> F64 {
  x = at.x.clamp(272.0, 688.0)
  body = (at.x - x).hypot(at.y - 300.0) - (19.0 - 11.0 * ((688.0 - x) / 416.0).powi(2))
  (head, tail) = (at.distance_to(point(688.0, 300.0)), at.distance_to(point(272.0, 300.0)))
  min(body, min(head - 28.0, tail - 16.0))
}

// A bulb that floats is left out. It lies over all of these, and is meant to catch a near miss.
type Nearby = marble | spoon | tied_bulb

test "a press gets what it lands on, whatever lies beside that" (
  placed: [(Nearby, u8, u8, u8); 2],
  is_finger: Bool,
) {
  toys = List.filled_by(2, number => {
    (nearby, x, y, angle) = placed[number]
    center = point(230.0 + 2.0 * F64(x), 236.0 + F64(y) / 2.0)
    toy = Toy { kind: :marble, number, center, angle: F64(angle) / 40.0 }
    match nearby {
      :marble => toy
      :spoon => Toy { ..toy, kind: :spoon }
      :tied_bulb => Toy { ..toy, kind: :bulb, tether: :tied }
    }
  })

  tank = Layout { eel: straight(), toys }
  for ring in 0..6 {
    for spoke in 0..12 {
      at = toys[0].center + toward(toys[0].angle + F64(spoke) * pi / 6.0) * F64(ring * ring) * 3.0
      under = toys.filter(toy => toy.shapes().any(shape => shape.gap_to(at) <= 0.0))
      part = grab(tank, at, is_finger: is_finger)?.part
      if gap_to_straight_eel(at) < -1.0 {
        expect part is some(:joint(_))
      } else if gap_to_straight_eel(at) > 1.0 and not under.is_empty() {
        expect under.any(toy => part?.toy() == toy.id())
      }
    }
  }
}

// How far a point is from a toy, and for a bulb that's its globe or a bead. It's negative inside.
fn gap_to_outline(toy: Toy, at: Point) -> F64 {
  if toy.kind != :bulb {
    return toy.shapes().map(shape => shape.gap_to(at)).min() else 0.0
  }

  arm = toward(toy.angle) * 38.0
  to_bead = min(at.distance_to(toy.center + arm), at.distance_to(toy.center - arm))
  min(at.distance_to(toy.center) - 17.0, to_bead - 6.0)
}

test "a bulb that doesn't float gets only the presses that are on it, or nearest to it" (
  placed: [(Kind, Tether, u8, u8, u8); 2],
  swivels: Bool,
  is_draft: Bool,
  is_finger: Bool,
) {
  (x, y) = (placed[0].2, placed[1].3)
  tether: Tether = if swivels { :swivels } else { :tied }
  fixed = Toy { ..toy_at(:bulb, 230.0 + 2.0 * F64(x), 236.0 + F64(y) / 2.0, angle: F64(x)), tether }
  others = List.filled_by(2, i => {
    (kind, tie, way, distance, angle) = placed[i]
    center = fixed.center + toward(F64(way)) * (20.0 + F64(distance) / 4.0)
    drawn = Toy { kind, number: i + 1, center, angle: F64(angle), tether: tie }
    if drawn.is_well_tied() and (kind != :bulb or tie != :loose) {
      drawn
    } else {
      Toy { ..drawn, tether: :tied }
    }
  })

  tank = Layout { eel: straight(), toys: [fixed] + others, is_draft }
  for ring in 0..12 {
    for spoke in 0..24 {
      at = fixed.center + toward(fixed.angle + F64(spoke) * pi / 12.0) * (1.5 + 5.0 * F64(ring))
      gaps = tank.toys.map(toy => gap_to_outline(toy, at)) + [gap_to_straight_eel(at)]
      nearest = gaps.min() else 0.0
      if nearest > 11.0 { continue }
      part = grab(tank, at, is_finger: is_finger)?.part else panic("a near miss got nothing")
      got = tank.toys.find_where(toy => part.toy() == toy.id()) else tank.toys.size

      // The eel's outline here is right only to within a unit.
      expect gaps[got] <= max(0.0, nearest) + 1.0
      if gaps[0] < 0.0 and tank.hold_on(fixed) != :tied { expect part.toy()?.kind == :bulb }
    }
  }
}
