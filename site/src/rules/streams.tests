import math { pi }
import ./helpers { sparking, straight, toy_at }
import ./layout { Layout }
import ./tank { Tank }
import ./toy { Toy }

fn streams_past(toys: List<Toy>) -> List<List<Point>> {
  streams(sparking(toys: toys).field, straight())
}

fn count_near(lines: [List<Point>], place: Point, radius: F64) -> Int {
  lines.count(line => line.any(at => at.distance_to(place) < radius))
}

test "every stream runs from the head to the tail, and half go down each side" {
  lines = streams_past([])
  expect count_near(lines, straight().head(), 29.0) == 22
  expect count_near(lines, straight().tail(), 22.0) == 22
  expect lines.count(line => line[line.size / 2].y < 300.0) == 11
}

test "the streams go around a marble, and crowd into a spoon" {
  place = point(480.0, 220.0)
  in_water = count_near(streams_past([]), place, 20.0)
  expect in_water >= 1
  expect count_near(streams_past([toy_at(:marble, 480.0, 220.0)]), place, 20.0) == 0
  expect count_near(streams_past([toy_at(:spoon, 480.0, 220.0)]), place, 20.0) >= in_water + 4
}

// The streams at the moment of a tickle, before a marble can roll out from under the eel.
fn first_streams(eel: Eel, toys: List<Toy> = []) -> List<List<Point>> {
  var tank = Tank(Layout { eel, toys })
  tank.tickle()
  streams(tank.field, eel)
}

test "a marble over the tail breaks the circuit, so there are no streams" {
  expect first_streams(straight(), toys: [toy_at(:marble, 272.0, 300.0)]).size == 0
}

fn count_arrivals(lines: [List<Point>], eel: Eel) -> Int {
  lines.count(line => line[line.size - 1].distance_to(eel.tail()) < 29.0)
}

test "with the head against a wall, every stream still starts in the tank and gets to the tail" {
  eel = Eel.posed(point(938.0, 300.0), 2.6)
  lines = first_streams(eel)
  expect lines.count(line => line[0].x > 960.0) == 0
  expect count_arrivals(lines, eel) == 22
}

test "where hardly any current gets out into the tank, no stream stops short of the tail" {
  ring = Eel.posed(point(500.0, 200.0), 0.0, curl: 6.2)
  lines = first_streams(ring, toys: [toy_at(:marble, 482.0, 208.0)])
  expect count_arrivals(lines, ring) == lines.size > 0
}

type Slant = Int where -60 <= it <= 60

test "wherever the head meets a wall, all 22 streams run through the tank to the tail" (
  slant: Slant,
  along: u8,
  gap: u8,
) {
  set_time_limit(120s)
  (inset, offset) = (22.0 + F64(gap % 8), F64(along) - 128.0)
  (head, inward) = [
    (point(inset, 300.0 + offset), 0.0),
    (point(480.0 + offset, inset), pi / 2.0),
    (point(960.0 - inset, 300.0 + offset), pi),
    (point(480.0 + offset, 600.0 - inset), -pi / 2.0),
  ][gap / 8 % 4]
  eel = Eel.posed(head, inward + F64(slant) / 200.0)
  lines = first_streams(eel)
  expect lines.all(line => line.all(at => at.inside_tank(0.0).distance_to(at) < 1e-6))
  expect count_arrivals(lines, eel) == 22
}
