import ./eel { tail_joint }
import ./hand { Part }
import ./helpers { lone_lemon, moved_grip, place_of }
import ./plane { point }
import ./tank { Tank }
import ./toy { ToyId }
import ./tricks { Trick }

type Step = add(Kind) | remove(u8) | swim | bend(u8) | carry(u8) | turn(u8)

fn take_step(edit tank: Tank, trick: Trick, step: Step, hand: Point) {
  ids = tank.layout.toys.map(toy => toy.id())
  part: Part = match step {
    :add(kind) => return if trick == :party { tank.adjust((edit layout) => _ = layout.add(kind)) }
    :remove(at) => {
      if trick == :party {
        tank.adjust((edit layout) => layout.remove(ids[at % ids.size]))
      }

      return
    }
    :swim => {
      tank.is_swimming = not tank.is_swimming
      return
    }
    :bend(joint) => :joint([0, tail_joint, joint % 27][joint % 3])
    :carry(at) => :middle(ids[at % ids.size])
    :turn(at) => :end(ids[at % ids.size], false)
  }

  tank.grip = moved_grip(part, hand)
}

// Nothing comes back with any speed.
fn at_rest(layout: Layout) -> Layout {
  Layout { ..layout, toys: layout.toys.map(toy => Toy { ..toy, velocity: Point {}, spin: 0.0 }) }
}

test "whatever play leaves in a tank is read back just as it was" (
  trick: Trick,
  steps: [(Step, u8, u8); 6],
) {
  set_time_limit(120s)
  var tank = Tank(trick.layout())
  expect read_back(write(tank.layout), :given(trick)) == trick.layout()
  for (step, x, y) in steps {
    take_step(edit tank, trick, step, place_of(x, y))
    for time in [0, 16, 600] {
      tank.advance(time)
      expect read_back(write(tank.layout), :given(trick)) == at_rest(tank.layout)
    }

    _ = tank.let_go()
  }
}

test "whatever a maker leaves in the Workshop is read back with its ties and wishes" (
  trick: Trick,
  steps: [(Step, u8, u8, Tether, Wish?); 6],
) {
  set_time_limit(120s)
  var tank = Tank(Layout { ..trick.layout(), is_draft: true })
  for (step, x, y, tether, wish) in steps {
    id = (tank.layout.toys.get(x % 5) else tank.layout.toys.first() else return).id()
    take_step(edit tank, :party, step, place_of(x, y))
    tank.advance(100)
    _ = tank.let_go()
    tank.adjust((edit layout) => {
      if y % 2 == 0 { layout.set_tether(id, tether) } else { layout.set_wish(id, wish) }
      layout.set_eel_tied(y % 3 == 0)
    })

    expect read_back(write(tank.layout), :workshop) == at_rest(tank.layout)
  }
}

test "a Workshop with a tie or a wish that no maker could set is refused" {
  marble = Toy { kind: :marble, center: point(100.0, 100.0), tether: :tied }
  for (toy, is_sound) in [
    (marble, true),
    (Toy { ..marble, tether: :swivels }, false),
    (Toy { ..marble, wish: :dark }, false),
    (Toy { ..marble, kind: :bulb, wish: :dark }, true),
    (Toy { ..marble, kind: :bulb, wish: :dark, tether: :loose }, false),
    (Toy { ..marble, kind: :bulb, tether: :swivels, center: point(100.0, 25.0) }, false),
  ] {
    layout = Layout { ..Room.workshop.layout(), toys: [toy] }
    expect (read_back(write(layout), :workshop) == layout) == is_sound
  }
}

test "the ties and wishes in a saved text count for nothing outside the Workshop" {
  loosened = write(Trick.hug.layout()).replace(`"tied"`, `"loose"`).replace("bright", "dark")
  expect read_back(loosened, :given(:hug)) == Trick.hug.layout()
  tied = write(Trick.party.layout()).replace(`"loose"`, `"tied"`).replace("false", "true")
  expect read_back(tied, :given(:party)) == Trick.party.layout()
}

test "a tank that was saved before there was a Workshop still opens" {
  joints = List.filled_by(27, i => `{"x":` + "{600 - 16 * i}" + `,"y":100}`).join(",")
  bulbs = List.filled_by(3, i => {
    json.fill(
      `{"kind":"bulb","number":?,"center":{"x":?,"y":300},"angle":1.5707963267948966}`,
      i,
      680 + 80 * i,
    )
  })

  text = `{"joints":[` + joints + `],"toys":[` + bulbs.join(",") + "]}"
  hug = read_back(text, :given(:hug)) else panic("it wasn't read")
  expect hug.eel.head() == point(600.0, 100.0) and hug.toys == Trick.hug.layout().toys
}

test "a tank with the whole toy box in it is read back, and so is one with no toys" {
  var layout = Trick.party.layout()
  for kind in Kind.all {
    for _ in 0..kind.most { _ = layout.add(kind) }
  }

  expect layout.toys.size == 26 and read_back(write(layout), :given(:party)) == layout
  layout.toys.clear()
  expect read_back(write(layout), :given(:party)) == layout
}

fn is_refused(trick: Trick, change: fn(edit Layout)) -> Bool {
  var layout = trick.layout()
  change(edit layout)
  read_back(write(layout), :given(trick)) is none
}

fn shift(edit eel: Eel, step: Point) {
  for edit joint in eel.joints { joint += step }
}

test "a tank in which something tied has moved is refused" {
  expect is_refused(:dam, (edit layout) => shift(edit layout.eel, point(0.0, 1.0)))
  expect is_refused(:dam, (edit layout) => layout.toys[0].center.x += 1.0)
  expect is_refused(:dam, (edit layout) => layout.toys[0].angle += 0.1)
  expect is_refused(:twist, (edit layout) => layout.toys[0].center.x += 1.0)
  expect not is_refused(:twist, (edit layout) => layout.toys[0].angle += 0.1)
  expect not is_refused(:hug, (edit layout) => shift(edit layout.eel, point(0.0, 1.0)))
}

test "another browser's rounding doesn't lose a tank, or move what's tied" {
  var layout = Trick.bridge.layout()
  shift(edit layout.eel, point(1e-12, 0.0))
  expect read_back(write(layout), :given(:bridge)) == Trick.bridge.layout()
}

test "a tank with the wrong toys is refused" {
  expect is_refused(:dam, (edit layout) => _ = layout.add(:marble))
  expect is_refused(:dam, (edit layout) => layout.remove(ToyId { kind: :bulb, number: 0 }))
  expect is_refused(:dam, (edit layout) => layout.toys[2].kind = :spoon)
  expect read_back(write(Trick.hug.layout()), :given(:twist)) is none
  for number in [-1, 1, 12] {
    expect is_refused(:party, (edit layout) => layout.toys[0].number = number)
  }
}

test "a tank whose eel is stretched or kinked, or with anything out of the water, is refused" {
  expect is_refused(:party, (edit layout) => layout.eel.joints[0].x += 5.0)
  expect is_refused(:party, (edit layout) => layout.eel.joints[0] = layout.eel.joints[2])
  expect is_refused(:party, (edit layout) => shift(edit layout.eel, point(290.0, 0.0)))
  expect is_refused(:party, (edit layout) => layout.toys[8].center.x = 900.0)
  expect is_refused(:party, (edit layout) => layout.toys[9].center.y = -1e300)
  expect is_refused(:party, (edit layout) => layout.toys[0].angle = 1e300)
}

test "text that isn't a tank is refused" {
  whole = write(Trick.party.layout())
  for text in ["", "null", "[]", `{"joints":[],"toys":[]}`] {
    expect read_back(text, :given(:party)) is none
  }

  expect read_back(whole.first_bytes(500), :given(:party)) is none
  expect read_back(whole.replace("spoon", "fork"), :given(:party)) is none
  expect read_back(whole.replace("660", "1e999"), :given(:party)) is none
}

fn own_trick(draft: Layout) -> OwnTrick {
  OwnTrick { id: "a", name: `"Ann" <b>`, order: 3, start: Start.of(draft) }
}

test "an own trick is read back with exactly the start that was kept, though its bulbs were drifting" {
  var tank = Tank(Layout { ..Trick.party.layout(), is_draft: true })
  tank.is_swimming = true
  tank.advance(1500)
  tank.adjust((edit layout) => {
    for bulb in layout.all(:bulb)[..4] { layout.set_wish(bulb.id(), :dark) }
    layout.set_tether(ToyId { kind: :spoon, number: 0 }, :tied)
  })

  trick = own_trick(tank.layout)
  expect tank.layout != at_rest(tank.layout) and read_trick("a", write_trick(trick)) == trick
}

fn is_left_out(change: fn(edit Kept)) -> Bool {
  var kept = Kept { name: "Ann", order: 1, start: snapshot_of(lone_lemon()) }
  change(edit kept)
  read_trick("a", json.encode(kept)) is none
}

test "an own trick that nobody could have kept is left out" {
  expect not is_left_out((edit kept) => kept.name = "Bo")
  expect is_left_out((edit kept) => kept.name = " ")
  expect is_left_out((edit kept) => kept.name = "a".repeat(21))
  expect is_left_out((edit kept) => kept.start.toys[0].wish = none)
  expect is_left_out((edit kept) => kept.start.toys[0].angle = 0.0)
  expect is_left_out((edit kept) => kept.start.toys[0].tether = :loose)
  expect is_left_out((edit kept) => kept.start.toys[0].center.x = 1e300)
  expect is_left_out((edit kept) => kept.start.toys.push(copy kept.start.toys[0]))
  expect is_left_out((edit kept) => kept.start.joints[3].y += 9.0)
  expect is_left_out((edit kept) => kept.start.joints.clear())
  for text in ["", "null", `{"name":"Ann"}`] { expect read_trick("a", text) is none }
}
