import math { pi }
import ./helpers { sparking, straight, toy_at }
import ./plane { point }

fn glow_of(bulb: Toy, eel: Eel = straight(), toys: List<Toy> = []) -> Int {
  sparking(toys: toys, eel: eel).reading(bulb).glow()
}

test "a bulb is lit only while the eel sparks" {
  bulb = toy_at(:bulb, 480.0, 220.0)
  var tank = Tank(Layout { eel: straight() })
  expect tank.reading(bulb).glow() == 0
  tank.tickle()
  expect tank.reading(bulb).glow() > 50
  tank.advance(6000)
  expect tank.reading(bulb).glow() == 0
}

test "the head is the plus end, and the tail is the minus end" {
  var tank = Tank(Layout { eel: straight() })
  tank.tickle()
  expect tank.voltage_at(straight().head()) > 550 and tank.voltage_at(straight().tail()) < -550
}

test "a bulb fades as its whiskers swing from along the current to across it" {
  along = glow_of(toy_at(:bulb, 480.0, 130.0))
  slanted = glow_of(toy_at(:bulb, 480.0, 130.0, angle: pi / 3.0))
  expect 40 < along < 100 and (2 * slanted - along).abs() <= 4

  // The eel tapers, which tilts its field a little. One degree is worth more than a tenth of a
  // volt here, so this looks for the dark angle in tenths of a degree.
  tank = sparking()
  turned =
    List.filled_by(60, i => toy_at(:bulb, 480.0, 130.0, angle: (87.0 + F64(i) / 10.0).to_radians()))
  expect turned.any(bulb => tank.reading(bulb).glow() == 0)
}

test "curling the eel changes a bulb that it never touches" {
  bulb = toy_at(:bulb, 480.0, 130.0)
  curled = Eel.posed(point(688.0, 300.0), 0.5 * pi, curl: 1.6 * pi)
  expect glow_of(bulb, eel: curled) * 2 < glow_of(bulb)
}

test "a spoon under both whiskers puts a bulb out" {
  bulb = toy_at(:bulb, 480.0, 132.0)
  expect glow_of(bulb, toys: [toy_at(:spoon, 480.0, 132.0)]) * 10 < glow_of(bulb)
}

test "a spoon that points at a bulb feeds it, and a marble in the same place shades it" {
  bulb = toy_at(:bulb, 480.0, 130.0)
  expect glow_of(bulb, toys: [toy_at(:spoon, 610.0, 130.0)]) > glow_of(bulb) + 10
  expect glow_of(bulb, toys: [toy_at(:marble, 550.0, 130.0)]) < glow_of(bulb) - 5
}
