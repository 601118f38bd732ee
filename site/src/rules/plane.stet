// Points in the tank, which is seen from above. x runs to the right, and y runs down.
import json { Json }
import math { pi, tau }

pub const tank_width = 960.0
pub const tank_height = 600.0

// Lengths or angles that differ by no more than this are the same, but for rounding.
pub const rounding = 1e-6

// A position, or else a step or a velocity.
pub data Point { x: F64 = 0.0, y: F64 = 0.0 }
pub Point is vector
pub Point is Json

pub fn point(x: F64, y: F64) -> Point { Point { x, y } }

// A step of length one.
pub fn toward(angle: F64) -> Point { point(angle.cos(), angle.sin()) }

pub fn Point.dot(self, other: Point) -> F64 { @x * other.x + @y * other.y }
pub fn Point.length(self) -> F64 { @dot(self).sqrt() }
pub fn Point.distance_to(self, other: Point) -> F64 { (other - self).length() }
pub fn Point.is_near(self, other: Point) -> Bool { @distance_to(other) <= rounding }
pub fn Point.angle(self) -> F64 { @y.atan2(@x) }
pub fn Point.quarter_turn(self) -> Point { point(-@y, @x) }

// A step of no length has no direction, so it's taken to point right.
pub fn Point.direction(self) -> Point {
  length = @length()
  if length < 1e-9 { point(1.0, 0.0) } else { self / length }
}

pub fn Point.limited_to(self, length: F64) -> Point {
  if @length() <= length { self } else { @direction() * length }
}

// The nearest point that's at least `margin` from every wall.
pub fn Point.inside_tank(self, margin: F64) -> Point { @with_room(point(margin, margin)) }

// The same, with one margin across and another down.
pub fn Point.with_room(self, room: Point) -> Point {
  point(@x.clamp(room.x, tank_width - room.x), @y.clamp(room.y, tank_height - room.y))
}

// The same angle, between -pi and pi.
pub fn wrapped(angle: F64) -> F64 { (angle + pi).floor_mod(tau) - pi }

// All that's within `radius` of a line. If the line's ends are the same, that's a disc.
pub data Capsule { from: Point, to: Point, radius: F64 }

pub fn disc(center: Point, radius: F64) -> Capsule { Capsule { from: center, to: center, radius } }

// The point of the line that's nearest to `at`.
pub fn Capsule.nearest(self, at: Point) -> Point {
  line = @to - @from
  if line.dot(line) == 0.0 { return @from }
  @from + line * ((at - @from).dot(line) / line.dot(line)).clamp(0.0, 1.0)
}

// How far `at` is from the capsule's edge. It's negative inside.
pub fn Capsule.gap_to(self, at: Point) -> F64 { @nearest(at).distance_to(at) - @radius }

// Proofs about floats need limits. These are ten times the size of the tank.
pub fn Point.is_in_range(self) -> Bool { @x.abs() <= 10_000.0 and @y.abs() <= 10_000.0 }

pub fn Capsule.is_in_range(self) -> Bool {
  @from.is_in_range() and @to.is_in_range() and 0.0 <= @radius <= 10_000.0
}

// Whatever is inside a capsule is inside the box around it, give or take a unit for rounding.
pub proof fn stays_in_its_box(shape: Capsule, at: Point) {
  require shape.is_in_range(), at.is_in_range(), shape.gap_to(at) < 0.0

  spec reach = shape.radius + 1.0
  claim min(shape.from.x, shape.to.x) - reach <= at.x <= max(shape.from.x, shape.to.x) + reach
  claim min(shape.from.y, shape.to.y) - reach <= at.y <= max(shape.from.y, shape.to.y) + reach

  // The nearest point is between the line's ends, and `at` is less than a radius from it.
  spec line = shape.to - shape.from
  spec share = ((at - shape.from).dot(line) / line.dot(line)).clamp(0.0, 1.0)
  spec near = shape.nearest(at)
  if line.dot(line) != 0.0 {
    prove 0.0 <= share <= 1.0
    stays_between(shape.from.x, shape.to.x, share)
    stays_between(shape.from.y, shape.to.y, share)
  }

  prove min(shape.from.x, shape.to.x) - 0.25 <= near.x <= max(shape.from.x, shape.to.x) + 0.25
  prove min(shape.from.y, shape.to.y) - 0.25 <= near.y <= max(shape.from.y, shape.to.y) + 0.25
  no_side_is_longer(at.x - near.x, at.y - near.y, shape.radius)
}

pub proof fn a_disc_is_round(center: Point, radius: F64, at: Point) {
  require center.is_in_range(), radius.is_finite()
  claim (disc(center, radius).gap_to(at) < 0.0) == (center.distance_to(at) < radius)
}

proof fn stays_between(from: F64, to: F64, share: F64) {
  require from.abs() <= 10_000.0, to.abs() <= 10_000.0, 0.0 <= share <= 1.0
  claim min(from, to) - 0.25 <= from + (to - from) * share <= max(from, to) + 0.25
}

proof fn no_side_is_longer(x: F64, y: F64, radius: F64) {
  require x.abs() <= 30_000.0, y.abs() <= 30_000.0, 0.0 <= radius <= 10_000.0
  require (x * x + y * y).sqrt() - radius < 0.0
  claim x.abs() <= radius + 0.25
  claim y.abs() <= radius + 0.25

  spec length = (x * x + y * y).sqrt()

  // Neither side's square is more than the length's, so neither side is more than the length.
  prove x * x <= length * length + 0.01
  prove y * y <= length * length + 0.01
  roots_keep_order(x, length)
  roots_keep_order(y, length)
}

proof fn roots_keep_order(x: F64, length: F64) {
  require x.abs() <= 30_000.0, 0.0 <= length <= 10_000.0, x * x <= length * length + 0.01
  claim x.abs() <= length + 0.2

  if x > length + 0.2 { prove (x - length) * (x + length) >= 0.03 }
  if -x > length + 0.2 { prove (-x - length) * (-x + length) >= 0.03 }
}

// The shortest step that takes a disc clear of the capsule.
pub fn Capsule.push_on(self, center: Point, radius: F64) -> Point {
  away = center - @nearest(center)
  way = if away.length() < 1e-6 { @way_off_line() } else { away }
  way.direction() * max(0.0, @radius + radius - away.length())
}

// That's sideways. From a disc's center any way would do, so it's one that no wall blocks.
fn Capsule.way_off_line(self) -> Point {
  if @from != @to { return (@to - @from).quarter_turn() }
  point(tank_width, tank_height) / 2.0 - @from
}

const bar = Capsule { from: point(0.0, 0.0), to: point(10.0, 0.0), radius: 2.0 }
expect bar.gap_to(point(5.0, 1.0)) == -1.0 and bar.gap_to(point(13.0, 4.0)) == 3.0
expect bar.push_on(point(5.0, 2.0), 3.0) == point(0.0, 3.0)
expect bar.push_on(point(5.0, 9.0), 3.0).length() == 0.0
expect wrapped(1.5 * pi).is_near(-0.5 * pi, 1e-9)
