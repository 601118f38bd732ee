// The things that can be dropped in the tank. Bulbs float, and spoons and marbles lie on the
// bottom.
import ./plane { Capsule, Point, disc, toward }

// `reach` is how far a toy sticks out from its center, and `most` is how many the toy box has.
pub table Kind | title: Str | reach: F64 | most: Int {
  bulb         | "Bulb"     | 38.0       | 12
  spoon        | "Spoon"    | 88.0       | 4
  marble       | "Marble"   | 27.0       | 10
}

pub const globe_radius = 17.0

pub data Toy { key id: Int, kind: Kind, center: Point, angle: F64 = 0.0 }

// A bulb's two whisker tips, or a spoon's bowl and the end of its handle.
pub fn Toy.ends(self) -> (Point, Point) {
  arm = toward(@angle) * @kind.reach
  (@center - arm, @center + arm)
}

// The room that the toy takes up. A bulb's whiskers are too thin to count.
pub fn Toy.shapes(self) -> List<Capsule> {
  along = toward(@angle)
  match @kind {
    :bulb => [disc(@center, globe_radius)]
    :marble => [disc(@center, @kind.reach)]
    :spoon => [
      Capsule { from: @center - along * 68.0, to: @center - along * 50.0, radius: 20.0 },
      Capsule { from: @center - along * 50.0, to: @center + along * 81.0, radius: 7.0 },
    ]
  }
}

pub fn Toy.keep_in_tank(edit self) {
  if @kind == :marble {
    @center = @center.inside_tank(@kind.reach)
    return
  }

  margin = if @kind == :spoon { 12.0 } else { 4.0 }
  (first, second) = @ends()
  @center += first.inside_tank(margin) - first + second.inside_tank(margin) - second
  @center = @center.inside_tank(globe_radius + 4.0)
}
