import ./eel { tail_joint }
import ./hand { Grip, Part }
import ./plane { point }
import ./tank { Tank }
import ./toy { ToyId }

type Step = add(Kind) | remove(u8) | swim | bend(u8) | carry(u8) | turn(u8)

fn take_step(edit tank: Tank, trick: Trick, step: Step, hand: Point) {
  ids = tank.layout.toys.map(toy => toy.id())
  part: Part = match step {
    :add(kind) => return if trick == :party { tank.adjust((edit layout) => _ = layout.add(kind)) }
    :remove(at) => {
      if trick == :party {
        tank.adjust((edit layout) => layout.remove(ids[at % ids.size]))
      }

      return
    }
    :swim => {
      tank.is_swimming = not tank.is_swimming
      return
    }
    :bend(joint) => :joint([0, tail_joint, joint % 27][joint % 3])
    :carry(at) => :middle(ids[at % ids.size])
    :turn(at) => :end(ids[at % ids.size], false)
  }

  tank.grip = Grip { part, hand, offset: Point {} }
}

// Nothing comes back with any speed.
fn at_rest(layout: Layout) -> Layout {
  Layout { ..layout, toys: layout.toys.map(toy => Toy { ..toy, velocity: Point {}, spin: 0.0 }) }
}

test "whatever play leaves in a tank is read back just as it was" (
  trick: Trick,
  steps: [(Step, u8, u8); 6],
) {
  set_time_limit(120s)
  var tank = Tank(trick.layout())
  expect read_back(write(tank.layout), trick) == trick.layout()
  for (step, x, y) in steps {
    take_step(edit tank, trick, step, point(F64(x) * 4.2 - 50.0, F64(y) * 2.8 - 50.0))
    for time in [0, 16, 600] {
      tank.advance(time)
      expect read_back(write(tank.layout), trick) == at_rest(tank.layout)
    }

    _ = tank.let_go()
  }
}

test "a tank with the whole toy box in it is read back, and so is one with no toys" {
  var layout = Trick.party.layout()
  for kind in Kind.all {
    for _ in 0..kind.most { _ = layout.add(kind) }
  }

  expect layout.toys.size == 26 and read_back(write(layout), :party) == layout
  layout.toys.clear()
  expect read_back(write(layout), :party) == layout
}

fn is_refused(trick: Trick, change: fn(edit Layout)) -> Bool {
  var layout = trick.layout()
  change(edit layout)
  read_back(write(layout), trick) is none
}

fn shift(edit eel: Eel, step: Point) {
  for edit joint in eel.joints { joint += step }
}

test "a tank in which something tied has moved is refused" {
  expect is_refused(:dam, (edit layout) => shift(edit layout.eel, point(0.0, 1.0)))
  expect is_refused(:dam, (edit layout) => layout.toys[0].center.x += 1.0)
  expect is_refused(:dam, (edit layout) => layout.toys[0].angle += 0.1)
  expect is_refused(:twist, (edit layout) => layout.toys[0].center.x += 1.0)
  expect not is_refused(:twist, (edit layout) => layout.toys[0].angle += 0.1)
  expect not is_refused(:hug, (edit layout) => shift(edit layout.eel, point(0.0, 1.0)))
}

test "another browser's rounding doesn't lose a tank, or move what's tied" {
  var layout = Trick.bridge.layout()
  shift(edit layout.eel, point(1e-12, 0.0))
  expect read_back(write(layout), :bridge) == Trick.bridge.layout()
}

test "a tank with the wrong toys is refused" {
  expect is_refused(:dam, (edit layout) => _ = layout.add(:marble))
  expect is_refused(:dam, (edit layout) => layout.remove(ToyId { kind: :bulb, number: 0 }))
  expect is_refused(:dam, (edit layout) => layout.toys[2].kind = :spoon)
  expect read_back(write(Trick.hug.layout()), :twist) is none
  for number in [-1, 1, 12] {
    expect is_refused(:party, (edit layout) => layout.toys[0].number = number)
  }
}

test "a tank whose eel is stretched or kinked, or with anything out of the water, is refused" {
  expect is_refused(:party, (edit layout) => layout.eel.joints[0].x += 5.0)
  expect is_refused(:party, (edit layout) => layout.eel.joints[0] = layout.eel.joints[2])
  expect is_refused(:party, (edit layout) => shift(edit layout.eel, point(290.0, 0.0)))
  expect is_refused(:party, (edit layout) => layout.toys[8].center.x = 900.0)
  expect is_refused(:party, (edit layout) => layout.toys[9].center.y = -1e300)
  expect is_refused(:party, (edit layout) => layout.toys[0].angle = 1e300)
}

test "text that isn't a tank is refused" {
  whole = write(Trick.party.layout())
  for text in ["", "null", "[]", `{"joints":[],"toys":[]}`] {
    expect read_back(text, :party) is none
  }

  expect read_back(whole.first_bytes(500), :party) is none
  expect read_back(whole.replace("spoon", "fork"), :party) is none
  expect read_back(whole.replace("660", "1e999"), :party) is none
}
