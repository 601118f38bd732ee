// Points in the tank, which is seen from above. x runs to the right, and y runs down.
import math { pi, tau }

pub const tank_width = 960.0
pub const tank_height = 600.0

// A position, or else a step or a velocity.
pub data Point { x: F64 = 0.0, y: F64 = 0.0 }
pub Point is vector

pub fn point(x: F64, y: F64) -> Point { Point { x, y } }

// A step of length one.
pub fn toward(angle: F64) -> Point { point(angle.cos(), angle.sin()) }

pub fn Point.dot(self, other: Point) -> F64 { @x * other.x + @y * other.y }
pub fn Point.length(self) -> F64 { @dot(self).sqrt() }
pub fn Point.distance_to(self, other: Point) -> F64 { (other - self).length() }
pub fn Point.angle(self) -> F64 { @y.atan2(@x) }
pub fn Point.quarter_turn(self) -> Point { point(-@y, @x) }

// A step of no length has no direction, so it's taken to point right.
pub fn Point.direction(self) -> Point {
  length = @length()
  if length < 1e-9 { point(1.0, 0.0) } else { self / length }
}

pub fn Point.limited_to(self, length: F64) -> Point {
  if @length() <= length { self } else { @direction() * length }
}

// The nearest point that's at least `margin` from every wall.
pub fn Point.inside_tank(self, margin: F64) -> Point { @with_room(point(margin, margin)) }

// The same, with one margin across and another down.
pub fn Point.with_room(self, room: Point) -> Point {
  point(@x.clamp(room.x, tank_width - room.x), @y.clamp(room.y, tank_height - room.y))
}

// The same angle, between -pi and pi.
pub fn wrapped(angle: F64) -> F64 { (angle + pi).floor_mod(tau) - pi }

// All that's within `radius` of a line. If the line's ends are the same, that's a disc.
pub data Capsule { from: Point, to: Point, radius: F64 }

pub fn disc(center: Point, radius: F64) -> Capsule { Capsule { from: center, to: center, radius } }

// The point of the line that's nearest to `at`.
pub fn Capsule.nearest(self, at: Point) -> Point {
  line = @to - @from
  if line.dot(line) == 0.0 { return @from }
  @from + line * ((at - @from).dot(line) / line.dot(line)).clamp(0.0, 1.0)
}

// How far `at` is from the capsule's edge. It's negative inside.
pub fn Capsule.gap_to(self, at: Point) -> F64 { @nearest(at).distance_to(at) - @radius }

// The shortest step that takes a disc clear of the capsule.
pub fn Capsule.push_on(self, center: Point, radius: F64) -> Point {
  away = center - @nearest(center)
  away.direction() * max(0.0, @radius + radius - away.length())
}

const bar = Capsule { from: point(0.0, 0.0), to: point(10.0, 0.0), radius: 2.0 }
expect bar.gap_to(point(5.0, 1.0)) == -1.0 and bar.gap_to(point(13.0, 4.0)) == 3.0
expect bar.push_on(point(5.0, 2.0), 3.0) == point(0.0, 3.0)
expect bar.push_on(point(5.0, 9.0), 3.0).length() == 0.0
expect wrapped(1.5 * pi).is_near(-0.5 * pi, 1e-9)
