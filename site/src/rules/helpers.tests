import math { pi }
import ./eel { Eel }
import ./hand { Grip, Part }
import ./layout { Layout }
import ./plane { Point, point }
import ./tank { Tank }
import ./toy { Kind, Toy }
import ./tricks { Trick }

// Its head is at (688, 300), and its tail is at (272, 300).
pub fn straight() -> Eel { Eel.posed(point(688.0, 300.0), pi) }

pub fn toy_at(kind: Kind, x: F64, y: F64, angle: F64 = 0.0) -> Toy {
  Toy { kind, center: point(x, y), angle }
}

// A tank whose eel has been tickled, and has stopped squirming.
pub fn sparking(toys: List<Toy> = [], eel: Eel = straight()) -> Tank {
  var tank = Tank(Layout { eel, toys })
  tank.tickle()
  tank.advance(2000)
  tank
}

// Twist's tied eel, and just its first bulb, which swivels, has a sun and lies across the current.
pub fn lone_lemon() -> Layout {
  twist = Trick.twist.layout()
  Layout { ..twist, toys: twist.toys[..1].list(), is_draft: true }
}

// Generated bytes run from 0 to 255. This spreads them over the tank, which is 960 by 600, and
// over 50 units or more beyond each wall, since a hand can go there too.
pub fn place_of(x: u8, y: u8) -> Point { point(F64(x) * 4.2 - 50.0, F64(y) * 2.8 - 50.0) }

// A hold on the very center of a part, by a hand that has since moved to `hand`.
pub fn moved_grip(part: Part, hand: Point) -> Grip {
  Grip { part, hand, offset: Point {}, has_moved: true }
}
