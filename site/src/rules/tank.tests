import math { pi }
import ./helpers { moved_grip, place_of, sparking, straight, toy_at }
import ./party
import ./plane { point }
import ./streams
import ./toy { Kind }
import ./tricks { Trick }

fn glow_of(bulb: Toy, eel: Eel = straight(), toys: List<Toy> = []) -> Int {
  sparking(toys: toys, eel: eel).reading(bulb).glow()
}

test "a bulb is lit only while the eel sparks" {
  bulb = toy_at(:bulb, 480.0, 220.0)
  var tank = Tank(Layout { eel: straight() })
  expect tank.reading(bulb).glow() == 0
  tank.tickle()
  expect tank.reading(bulb).glow() > 50
  tank.advance(6000)
  expect tank.reading(bulb).glow() == 0
}

test "a bulb holds its glow, and then fades with the last of the spark" {
  bulb = toy_at(:bulb, 480.0, 130.0)
  var tank = sparking()
  full = tank.reading(bulb)
  expect 40 < full.glow() < 100 and full.first < 0 < full.second
  tank.advance(3200)
  expect tank.reading(bulb) == full
  for quarters in [3, 2, 1, 0] {
    tank.advance(200)
    faded = tank.reading(bulb)
    expect (4 * faded.first - quarters * full.first).abs() <= 4
    expect (4 * faded.second - quarters * full.second).abs() <= 4
    expect (4 * faded.glow() - quarters * full.glow()).abs() <= 8
  }
}

test weakened {
  12_349_999, 100  => 123
  12_350_000, 100  => 124
  -12_350_000, 100 => -124
  60_000_000, 1    => 6
}

test "the head is the plus end, and the tail is the minus end" {
  var tank = Tank(Layout { eel: straight() })
  tank.tickle()
  expect tank.voltage_at(straight().head()) > 550 and tank.voltage_at(straight().tail()) < -550
}

test "a bulb fades as its whiskers swing from along the current to across it" {
  along = glow_of(toy_at(:bulb, 480.0, 130.0))
  slanted = glow_of(toy_at(:bulb, 480.0, 130.0, angle: pi / 3.0))
  expect 40 < along < 100 and (2 * slanted - along).abs() <= 4

  // The eel tapers, which tilts its field a little. One degree is worth more than a tenth of a
  // volt here, so this looks for the dark angle in tenths of a degree.
  tank = sparking()
  turned =
    List.filled_by(60, i => toy_at(:bulb, 480.0, 130.0, angle: (87.0 + F64(i) / 10.0).to_radians()))
  expect turned.any(bulb => tank.reading(bulb).glow() == 0)
}

test "curling the eel changes a bulb that it never touches" {
  bulb = toy_at(:bulb, 480.0, 130.0)
  curled = Eel.posed(point(688.0, 300.0), 0.5 * pi, curl: 1.6 * pi)
  expect glow_of(bulb, eel: curled) * 2 < glow_of(bulb)
}

test "a spoon under both whiskers puts a bulb out" {
  bulb = toy_at(:bulb, 480.0, 132.0)
  expect glow_of(bulb, toys: [toy_at(:spoon, 480.0, 132.0)]) * 10 < glow_of(bulb)
}

test "a spoon that points at a bulb feeds it, and a marble in the same place shades it" {
  bulb = toy_at(:bulb, 480.0, 130.0)
  expect glow_of(bulb, toys: [toy_at(:spoon, 610.0, 130.0)]) > glow_of(bulb) + 10
  expect glow_of(bulb, toys: [toy_at(:marble, 550.0, 130.0)]) < glow_of(bulb) - 5
}

test "a whisker in the gap between four marbles doesn't light a bulb in calm water" {
  corners = [(800.0, 150.0), (855.0, 150.0), (800.0, 205.0), (855.0, 205.0)]
  marbles = corners.map(((x, y)) => toy_at(:marble, x, y))
  bulb = toy_at(:bulb, 865.0, 177.0)
  expect glow_of(bulb) < 10 and glow_of(bulb, toys: marbles) < 15
}

// Takes hold of what's at one point, and has the hand at the other by the next frame.
fn hold(edit tank: Tank, from: Point, to: Point) {
  tank.grip = hand.grab(tank.layout, from)
  tank.move_hand(to)
}

test "bending the eel during a spark reshapes the current, while it's still held" {
  bulb = toy_at(:bulb, 760.0, 130.0, angle: pi / 2.0)
  var tank = sparking()
  before = tank.reading(bulb).glow()
  hold(edit tank, straight().head(), point(760.0, 220.0))
  tank.advance(200)
  expect before < 30 and tank.reading(bulb).glow() > 70
}

test "a spoon or a marble that's moved during a spark reshapes the current, however it's moved" {
  bulb = toy_at(:bulb, 480.0, 132.0)
  (kind, place, most) = each((Kind.spoon, bulb.center, 10), (Kind.marble, point(550.0, 132.0), 90))
  toy = toy_at(kind, 150.0, 520.0)
  var tank = sparking(toys: [toy])
  before = tank.reading(bulb).glow()
  match each("drag", "flick", "key") {
    "drag" => {
      hold(edit tank, toy.center, place)
      tank.advance(16)
    }
    "flick" => {
      hold(edit tank, toy.center, place)
      _ = tank.let_go()
    }
    else => tank.adjust((edit layout) => layout.move(toy.id(), place))
  }

  expect before > 40 and tank.reading(bulb).glow() * 100 < before * most
}

test "a tickled eel squirms, which makes the bulbs flicker, and then lies as it did" {
  bulb = toy_at(:bulb, 480.0, 250.0)
  var tank = Tank(Layout { eel: straight() }), differences = Set<Int>()
  tank.tickle()
  for _ in 0..11 {
    tank.advance(100)
    differences.add(tank.reading(bulb).difference())
  }

  expect differences.size > 3 and tank.eel() == straight()
}

test "every tickle of a long spark gets its own giggle and squirm, which then end" {
  var tank = Tank(Layout { eel: straight() })
  for _ in 0..5 {
    expect tank.giggle() == 0.0 and tank.eel() == straight()
    tank.tickle()
    expect tank.giggle() == 1.0
    tank.advance(500)
    expect tank.eel().joints.any(joint => (joint.y - 300.0).abs() > 5.0)
    tank.advance(600)
  }

  for _ in 0..60 {
    expect tank.giggle() == 0.0 and tank.eel() == straight()
    tank.advance(500)
  }
}

test "a calm eel giggles, but its tickle disturbs neither the field nor the bulbs" {
  set_time_limit(120s)
  var tank = Tank(each(Trick.lullaby, Trick.party).layout())
  tank.set_calm(true)
  var untickled = copy tank
  tank.tickle()
  expect tank.giggle() == 1.0
  first = copy tank
  for frame in 0..312 {
    if frame == 100 { tank.tickle() }
    tank.advance(16)
    untickled.advance(16)
    expect tank.eel() == first.eel() and tank.field.voltages == first.field.voltages
    expect tank.layout == untickled.layout
  }
}

test "an eel that's calmed as it squirms lies straight at once, and so does its field" {
  var tank = Tank(Layout { eel: straight() })
  tank.tickle()
  tank.advance(500)
  tank.set_calm(true)
  expect tank.eel() == straight() and tank.field.circuit == circuit_of(straight(), [])
}

test "a bulb that's held stays in the hand, even over the eel" {
  var tank = Tank(Layout { eel: straight(), toys: [toy_at(:bulb, 480.0, 130.0)] })
  hold(edit tank, point(480.0, 130.0), point(480.0, 295.0))
  tank.advance(500)
  expect tank.layout.toys == [toy_at(:bulb, 480.0, 295.0)]
}

// Where the first toy is after the eel has swum, or lain still, for three seconds.
fn after_three_seconds(take toy: Toy, is_swimming: Bool) -> Toy {
  var tank = Tank(Layout { eel: straight(), toys: [toy] })
  tank.is_swimming = is_swimming
  tank.advance(3000)
  tank.layout.toys[0]
}

test "a bulb drifts a little by itself, and is carried and turned by the eel's wake" {
  bulb = toy_at(:bulb, 640.0, 220.0)
  (calm, stirred) = (after_three_seconds(bulb, false), after_three_seconds(bulb, true))
  expect 0.5 < calm.center.distance_to(bulb.center) < 10.0 and calm.angle.abs() < 0.1
  expect stirred.center.distance_to(bulb.center) > 40.0 and stirred.angle.abs() > 0.3
}

test "the wake doesn't move what lies on the bottom" {
  for toy in [toy_at(:spoon, 640.0, 300.0), toy_at(:marble, 400.0, 220.0)] {
    expect after_three_seconds(toy, true) == toy
  }
}

test "a marble rolls out from under the eel, and off a spoon" {
  toys: List<Toy> = [
    toy_at(:marble, 500.0, 305.0), toy_at(:marble, 500.0, 103.0), toy_at(:spoon, 480.0, 100.0),
  ]
  moved = sparking(toys: toys).layout.toys
  expect moved[0].center.y > 340.0 and moved[1].center.y > 133.0
}

test "a swimming eel gets all round the tank, and stops to nap" {
  var tank = Tank(Layout { eel: straight() })
  tank.is_swimming = true
  var quarters = Set<(Bool, Bool)>()
  for _ in 0..40 {
    tank.advance(1000)
    quarters.add((tank.eel().head().x < 480.0, tank.eel().head().y < 300.0))
  }

  expect quarters.size == 4
  for _ in 0..5 { tank.tickle() }
  tank.advance(30_100)
  asleep = tank.eel()
  tank.advance(4000)
  expect tank.eel() == asleep
}

test "an eel whose head is left in a corner swims out of it" {
  var tank = Tank(Layout { eel: party.party().eel })
  hold(edit tank, tank.eel().head(), point(960.0, 600.0))
  _ = tank.let_go()
  tank.is_swimming = true
  tank.advance(5000)
  expect tank.eel().head().distance_to(point(960.0, 600.0)) > 150.0
}

// The furthest that any part of the eel moves in the next frame.
fn jump_in_frame(edit tank: Tank, frame: Size) -> F64 {
  before = tank.eel()
  tank.advance(frame)
  after = tank.eel()
  List.filled_by(27, i => after.joints[i].distance_to(before.joints[i])).max() else 0.0
}

test "an eel whose head is held by the wall lies still" {
  set_time_limit(120s)
  frame = each(8, 16, 20)
  place = each(point(220.0, 500.0), point(200.0, 520.0), point(260.0, 520.0))
  var tank = Tank(Trick.finale.layout())
  hold(edit tank, point(490.0, 530.0), place)
  for _ in 0..2000 / frame { tank.advance(frame) }
  for _ in 0..8000 / frame { expect jump_in_frame(edit tank, frame) < 1.0 }
}

test "an eel that a wall holds back ignores a tremble and the letting go, but follows a real move" {
  var tank = Tank(Trick.finale.layout())
  hold(edit tank, point(490.0, 530.0), point(220.0, 500.0))
  for _ in 0..125 { tank.advance(16) }
  for frame in 0..50 {
    tank.move_hand(point(219.0 + F64(frame % 3), 500.0))
    expect jump_in_frame(edit tank, 16) == 0.0
  }

  var released = copy tank
  _ = released.let_go()
  expect released.eel() == tank.eel()

  tank.move_hand(point(400.0, 300.0))
  tank.advance(500)
  expect tank.eel().head().distance_to(point(400.0, 300.0)) < 0.1
}

test "in open water the eel follows the smallest move, however long it has been held" {
  var tank = Tank(Layout { eel: straight() })
  hold(edit tank, straight().head(), point(600.0, 200.0))
  tank.advance(5000)
  tank.move_hand(point(601.0, 200.0))
  tank.advance(16)
  expect tank.eel().head().distance_to(point(601.0, 200.0)) < 0.1
}

type Joint = Int where 0 <= it <= 26
type FrameLength = Int where 4 <= it <= 100

test "wherever it's held, and at any frame rate, the eel lies still within two seconds" (
  middle: Joint,
  places: [(u8, u8); 4],
  frames: [FrameLength; 2],
  is_swimming: Bool,
) {
  set_time_limit(120s)
  var tank = Tank(Layout { eel: Trick.finale.layout().eel })
  tank.is_swimming = is_swimming
  for i, joint in [0, 26, middle, 0] {
    tank.grip = moved_grip(:joint(joint), place_of(places[i].0, places[i].1))
    for _ in 0..2000 / (frames[0] + frames[1]) {
      for frame in frames { tank.advance(frame) }
    }

    for frame in frames { expect jump_in_frame(edit tank, frame) < 1.0 }
  }
}

type Step = tickle | swim | add(Kind) | drag(from: u8, x: u8, y: u8) | wait

fn take_step(edit tank: Tank, step: Step) {
  match step {
    :tickle => tank.tickle()
    :swim => tank.is_swimming = not tank.is_swimming
    :add(kind) => tank.adjust((edit layout) => _ = layout.add(kind))
    :drag(from, x, y) => {
      places = [tank.eel().head(), tank.eel().tail()] + tank.layout.toys.map(toy => toy.center)
      tank.grip = hand.grab(tank.layout, places[from % places.size])
      tank.move_hand(point(F64(x), F64(y) * 0.7) * 4.5 - 100.0)
    }
    :wait => _ = tank.let_go()
  }

  tank.advance(300)
}

// All that leaves the head arrives at the tail, and no stream is drawn through glass.
fn expect_sound_field(tank: Tank) {
  made = tank.field.circuit
  flows = made.contacts
    .filter(contact => made.materials[contact.cell].conductivity > 0)
    .map(
      contact => F64(contact.conductance) * (F64(contact.volts) - tank.field.volts_of(contact.cell))
    )
  expect math.sum(flows).abs() <= 2.0 + 0.001 * math.sum_of(flows, flow => flow.abs())
  for stream in streams.streams(tank.field, tank.eel()) {
    for i in 1..stream.size {
      middle = (stream[i - 1] + stream[i]) / 2.0
      if stream[i - 1].distance_to(stream[i]) < 0.01 { continue }
      expect made.materials[made.grid.cell_at(middle)] != :glass
    }
  }
}

test "whatever is done, the toys stay in the tank and the current adds up" (steps: [Step; 5]) {
  set_time_limit(300s)
  var tank = Tank(party.party())
  tank.tickle()
  for step in steps {
    take_step(edit tank, step)
    expect_sound_field(tank)
    for toy in tank.layout.toys {
      expect 0.0 < toy.center.x < 960.0 and 0.0 < toy.center.y < 600.0 and toy.angle.is_finite()
      expect toy.is_in_range()
    }
  }
}

test "the current adds up with the whole toy box in the tank" {
  var tank = Tank(party.party())
  for kind in Kind.all {
    for _ in 0..kind.most { tank.adjust((edit layout) => _ = layout.add(kind)) }
  }

  tank.is_swimming = true
  tank.tickle()
  for _ in 0..50 {
    tank.advance(100)
    expect_sound_field(tank)
  }
}

test "after any play, the bulbs read what they would in a tank that was solved afresh" (
  steps: [Step; 3],
) {
  set_time_limit(300s)
  var tank = Tank(party.party())
  tank.tickle()
  for step in steps { take_step(edit tank, step) }
  var afresh = Field.still(tank_grid)
  afresh.follow(circuit_of(tank.eel(), tank.layout.toys))

  // Readings are in tenths of a volt, so this is too little to show.
  for cell in 0..tank_grid.size() {
    expect tank.field.volts_of(cell).is_near(afresh.volts_of(cell), 0.05)
  }
}

test "a spoon from the head to the tail is a short circuit, which dims the bulbs" {
  curled = Eel.posed(point(400.0, 300.0), -2.3, curl: 4.6)
  middle = (curled.head() + curled.tail()) / 2.0
  (bulb, spoon) = (toy_at(:bulb, middle.x, 360.0), toy_at(:spoon, middle.x, 300.0))
  (open, shorted) = (sparking(eel: curled), sparking(toys: [spoon], eel: curled))
  expect shorted.reading(bulb).difference() * 2 < open.reading(bulb).difference()
  expect_sound_field(shorted)
}

test "a whisker in walled-in water, or over a marble, reads a blend of the water around it" {
  (places, percent): (List<(F64, F64)>, Int) = each(
    ([(272.0, 352.0), (272.0, 408.0), (328.0, 352.0), (328.0, 408.0)], 81),
    ([(300.0, 380.0)], 53),
  )
  bulb = Toy { ..toy_at(:bulb, 338.0, 380.0), tether: :tied }
  marbles = places.map(((x, y)) => toy_at(:marble, x, y))
  glow = glow_of(bulb, eel: Eel.posed(point(272.0, 120.0), 0.0), toys: [bulb] + marbles)
  expect (glow - percent).abs() <= 1
}
