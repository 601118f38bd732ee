import ./eel { Eel }
import ./helpers { toy_at }
import ./layout { Layout }
import ./plane { Point, point, toward }
import ./tank { Tank }
import ./toy { Toy }

// `flip` has -1 for each axis that's turned round.
fn flipped(step: Point, flip: Point) -> Point { point(step.x * flip.x, step.y * flip.y) }

fn mirrored(layout: Layout, flip: Point) -> Layout {
  middle = point(480.0, 300.0)
  joints = layout.eel.joints.map(joint => middle + flipped(joint - middle, flip))
  toys = layout.toys.map(toy => {
    center = middle + flipped(toy.center - middle, flip)
    Toy { ..toy, center, angle: flipped(toward(toy.angle), flip).angle() }
  })

  Layout { eel: Eel { joints }, toys }
}

// The tank itself comes first.
fn with_mirror_images(layout: Layout) -> List<Tank> {
  [point(1.0, 1.0), point(-1.0, 1.0), point(1.0, -1.0), point(-1.0, -1.0)].map(
    flip => Tank.imagined(mirrored(layout, flip))
  )
}

fn glows_of(tanks: [Tank], toy: Int) -> List<Int> {
  tanks.map(tank => tank.reading(tank.layout.toys[toy]).glow())
}

fn are_alike(glows: [Int]) -> Bool { glows.all(glow => glows.all(other => glow - other <= 1)) }

test "a whisker over glass, or in water that's walled in, reads the same in a mirror" {
  marbles: List<(F64, F64)> =
    each([(272.0, 352.0), (272.0, 408.0), (328.0, 352.0), (328.0, 408.0)], [(300.0, 380.0)], [])
  toys = [toy_at(:bulb, 338.0, 380.0)] + marbles.map(((x, y)) => toy_at(:marble, x, y))
  glows = glows_of(with_mirror_images(Layout { eel: Eel.posed(point(272.0, 120.0), 0.0), toys }), 0)
  expect are_alike(glows)
  if marbles.is_empty() { expect glows == [44, 44, 44, 44] }
}
