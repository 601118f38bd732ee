// The things that can be dropped in the tank. Bulbs float, and spoons and marbles lie on the
// bottom.
import json { Json }
import math { pi }
import ./plane { Capsule, Point, disc, point, rounding, toward }

// `reach` is how far a toy sticks out from its center, and `most` is how many the toy box has.
pub table Kind | title: Str | reach: F64 | most: Int {
  bulb         | "Bulb"     | 38.0       | 12
  spoon        | "Spoon"    | 88.0       | 4
  marble       | "Marble"   | 27.0       | 10
}

pub Kind is Json

pub fn Kind.can_turn(self) -> Bool { self != :marble }

pub const globe_radius = 17.0

// In a trick, a toy may be tied in place, and a bulb may be tied so that it can only turn.
pub type Tether = loose | swivels | tied
pub Tether is Json

// What a bulb in a trick wants to be.
pub type Wish = bright | dark
pub Wish is Json

// Each kind of toy is numbered from zero.
pub data ToyId { kind: Kind, number: Int }

pub data Toy {
  kind: Kind,
  number: Int = 0,
  center: Point,
  angle: F64 = 0.0,
  velocity: Point = Point {},
  spin: F64 = 0.0,
  tether: Tether = :loose,
  wish: Wish? = none,
}

pub fn Toy.id(self) -> ToyId { ToyId { kind: @kind, number: @number } }

// Every bulb in the toy box has a color of its own, by which it's known.
pub table Tint | title: Str | hue: Int {
  lemon        | "Lemon"    | 52
  rose         | "Rose"     | 335
  mint         | "Mint"     | 150
  peach        | "Peach"    | 24
  grape        | "Grape"    | 275
  sky          | "Sky"      | 198
  cherry       | "Cherry"   | 0
  lime         | "Lime"     | 95
  orchid       | "Orchid"   | 305
  lagoon       | "Lagoon"   | 175
  honey        | "Honey"    | 38
  iris         | "Iris"     | 235
}

pub fn Toy.tint(self) -> Tint { Tint.all[@number % Tint.all.size] }

pub fn Toy.title(self) -> Text {
  if @kind == :bulb { "{@tint().title} bulb" } else { "{@kind.title} {@number + 1}" }
}

// A bulb's two whisker tips, or a spoon's bowl and the end of its handle.
pub fn Toy.ends(self) -> (Point, Point) {
  arm = toward(@angle) * @kind.reach
  (@center - arm, @center + arm)
}

// The room that the toy takes up. A bulb's whiskers are too thin to count.
pub fn Toy.shapes(self) -> List<Capsule> {
  match @kind {
    :bulb => [disc(@center, globe_radius)]
    :marble => [disc(@center, @kind.reach)]
    :spoon => [@bowl(), @handle()]
  }
}

// A cell's center often lies on the very edge of a spoon that the keys have placed. Both radii are
// a hair short, so that rounding can't take it in at one angle, and leave it out in the mirror.
pub fn Toy.bowl(self) -> Capsule {
  along = toward(@angle)
  Capsule { from: @center - along * 68.0, to: @center - along * 50.0, radius: 20.0 - rounding }
}

// A spoon's handle is always two cells wide or more, or it would conduct much worse in some places
// than in others.
pub fn Toy.handle(self) -> Capsule {
  along = toward(@angle)
  Capsule { from: @center - along * 50.0, to: @center + along * 80.0, radius: 8.5 - rounding }
}

// This is true of any toy that's in the tank, or anywhere near it.
pub fn Toy.is_in_range(self) -> Bool {
  @center.is_in_range() and @bowl().is_in_range() and @handle().is_in_range()
}

pub fn Toy.keep_in_tank(edit self) {
  (arm, margin) = match @kind {
    // It needs room for a whole turn, since a wall mustn't push it off its peg.
    :bulb if @tether == :swivels => (point(@kind.reach, @kind.reach), 4.0)
    :bulb => (toward(@angle) * @kind.reach, 4.0)
    :spoon => (toward(@angle) * @kind.reach, 12.0)
    :marble => (Point {}, @kind.reach)
  }

  room = point(arm.x.abs(), arm.y.abs()) + margin
  @center = @center.with_room(room).inside_tank(globe_radius + 4.0)
}

pub spec fn Toy.keeps_tie_of(self, before: Toy) -> Bool {
  @id() == before.id()
    and @tether == before.tether
    and @wish == before.wish
    and (@tether == :loose or identical(@center, before.center))
    and (@tether != :tied or identical(self, before))
}

// Only a bulb can swivel or have a wish, and one that floats has none.
pub fn Toy.is_well_tied(self) -> Bool {
  if @kind == :bulb {
    @wish is none or @tether != :loose
  } else {
    @wish is none and @tether != :swivels
  }
}

// A wish ties a floating bulb.
pub fn Toy.set_wish(edit self, wish: Wish?) {
  claim if (old self).is_well_tied() { @is_well_tied() }
  claim @wish == if @kind == :bulb { wish } else { old @wish }
  claim @tether
    == if @kind == :bulb and wish is not none and old @tether == :loose {
      :tied
    } else {
      old @tether
    }

  if @kind != :bulb { return }
  if wish is not none and @tether == :loose { @set_tether(:tied) }
  @wish = wish
}

// Floating takes a bulb's wish away.
pub fn Toy.set_tether(edit self, tether: Tether) {
  claim if (old self).is_well_tied() { @is_well_tied() }
  claim @tether == if @kind == :bulb or tether != :swivels { tether } else { old @tether }
  claim if (old self).is_well_tied() {
    @wish == if tether == :loose { none } else { old @wish }
  }

  if tether == @tether or tether == :swivels and @kind != :bulb { return }
  @tether = tether
  if tether == :loose { @wish = none }
  @come_to_rest()
}

// Whether the toy box has this toy, and it lies as one could in the tank.
pub fn Toy.is_sound(self) -> Bool {
  var kept = self
  kept.keep_in_tank()
  0 <= @number < @kind.most
    and @angle.abs() <= pi + rounding
    and kept.center.is_near(@center)
    and @is_well_tied()
}

pub fn Toy.come_to_rest(edit self) {
  @velocity = Point {}
  @spin = 0.0
  @keep_in_tank()
}
