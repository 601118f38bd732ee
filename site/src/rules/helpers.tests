import math { pi }
import ./eel { Eel }
import ./layout { Layout }
import ./plane { point }
import ./tank { Tank }
import ./toy { Kind, Toy }
import ./tricks { Trick }

// Its head is at (688, 300), and its tail is at (272, 300).
pub fn straight() -> Eel { Eel.posed(point(688.0, 300.0), pi) }

pub fn toy_at(kind: Kind, x: F64, y: F64, angle: F64 = 0.0) -> Toy {
  Toy { kind, center: point(x, y), angle }
}

// A tank whose eel has been tickled, and has stopped squirming.
pub fn sparking(toys: List<Toy> = [], eel: Eel = straight()) -> Tank {
  var tank = Tank(Layout { eel, toys })
  tank.tickle()
  tank.advance(2000)
  tank
}

// Twist's tied eel, and just its first bulb, which swivels, has a sun and lies across the current.
pub fn lone_lemon() -> Layout {
  twist = Trick.twist.layout()
  Layout { ..twist, toys: twist.toys[..1].list(), is_draft: true }
}
