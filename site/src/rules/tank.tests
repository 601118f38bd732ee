import math { pi }
import ./helpers { sparking, straight, toy_at }
import ./plane { point }

fn glow_of(bulb: Toy, eel: Eel = straight(), toys: List<Toy> = []) -> Int {
  sparking(toys: toys, eel: eel).reading(bulb).glow()
}

test "a bulb is lit only while the eel sparks" {
  bulb = toy_at(:bulb, 480.0, 220.0)
  var tank = Tank(Layout { eel: straight() })
  expect tank.reading(bulb).glow() == 0
  tank.tickle()
  expect tank.reading(bulb).glow() > 50
  tank.advance(6000)
  expect tank.reading(bulb).glow() == 0
}

test "the head is the plus end, and the tail is the minus end" {
  var tank = Tank(Layout { eel: straight() })
  tank.tickle()
  expect tank.voltage_at(straight().head()) > 550 and tank.voltage_at(straight().tail()) < -550
}

test "a bulb fades as its whiskers swing from along the current to across it" {
  along = glow_of(toy_at(:bulb, 480.0, 130.0))
  slanted = glow_of(toy_at(:bulb, 480.0, 130.0, angle: pi / 3.0))
  expect 40 < along < 100 and (2 * slanted - along).abs() <= 4

  // The eel tapers, which tilts its field a little. One degree is worth more than a tenth of a
  // volt here, so this looks for the dark angle in tenths of a degree.
  tank = sparking()
  turned =
    List.filled_by(60, i => toy_at(:bulb, 480.0, 130.0, angle: (87.0 + F64(i) / 10.0).to_radians()))
  expect turned.any(bulb => tank.reading(bulb).glow() == 0)
}

test "curling the eel changes a bulb that it never touches" {
  bulb = toy_at(:bulb, 480.0, 130.0)
  curled = Eel.posed(point(688.0, 300.0), 0.5 * pi, curl: 1.6 * pi)
  expect glow_of(bulb, eel: curled) * 2 < glow_of(bulb)
}

test "a spoon under both whiskers puts a bulb out" {
  bulb = toy_at(:bulb, 480.0, 132.0)
  expect glow_of(bulb, toys: [toy_at(:spoon, 480.0, 132.0)]) * 10 < glow_of(bulb)
}

test "a spoon that points at a bulb feeds it, and a marble in the same place shades it" {
  bulb = toy_at(:bulb, 480.0, 130.0)
  expect glow_of(bulb, toys: [toy_at(:spoon, 610.0, 130.0)]) > glow_of(bulb) + 10
  expect glow_of(bulb, toys: [toy_at(:marble, 550.0, 130.0)]) < glow_of(bulb) - 5
}

// Where the first toy is after the eel has swum, or lain still, for three seconds.
fn after_three_seconds(take toy: Toy, is_swimming: Bool) -> Toy {
  var tank = Tank(Layout { eel: straight(), toys: [toy] })
  tank.is_swimming = is_swimming
  tank.advance(3000)
  tank.layout.toys[0]
}

test "a bulb drifts a little by itself, and is carried and turned by the eel's wake" {
  bulb = toy_at(:bulb, 640.0, 220.0)
  (calm, stirred) = (after_three_seconds(bulb, false), after_three_seconds(bulb, true))
  expect 0.5 < calm.center.distance_to(bulb.center) < 10.0 and calm.angle.abs() < 0.1
  expect stirred.center.distance_to(bulb.center) > 40.0 and stirred.angle.abs() > 0.3
}

test "the wake doesn't move what lies on the bottom" {
  for toy in [toy_at(:spoon, 640.0, 300.0), toy_at(:marble, 400.0, 220.0)] {
    expect after_three_seconds(toy, true) == toy
  }
}

test "a marble rolls out from under the eel, and off a spoon" {
  toys: List<Toy> = [
    toy_at(:marble, 500.0, 305.0), toy_at(:marble, 500.0, 103.0), toy_at(:spoon, 480.0, 100.0),
  ]
  moved = sparking(toys: toys).layout.toys
  expect moved[0].center.y > 340.0 and moved[1].center.y > 133.0
}

test "a swimming eel gets all round the tank, and stops to nap" {
  var tank = Tank(Layout { eel: straight() })
  tank.is_swimming = true
  var quarters = Set<(Bool, Bool)>()
  for _ in 0..40 {
    tank.advance(1000)
    quarters.add((tank.eel().head().x < 480.0, tank.eel().head().y < 300.0))
  }

  expect quarters.size == 4
  for _ in 0..5 { tank.tickle() }
  tank.advance(6100)
  asleep = tank.eel()
  tank.advance(4000)
  expect tank.eel() == asleep
}
