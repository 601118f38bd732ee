import math { pi }
import ./eel { Eel }
import ./helpers { toy_at }
import ./layout { Layout }
import ./plane { Point, point, toward }
import ./tank { Tank }
import ./toy { Toy }

// `flip` has -1 for each axis that's turned round.
fn flipped(step: Point, flip: Point) -> Point { point(step.x * flip.x, step.y * flip.y) }

fn mirrored(layout: Layout, flip: Point) -> Layout {
  middle = point(480.0, 300.0)
  joints = layout.eel.joints.map(joint => middle + flipped(joint - middle, flip))
  toys = layout.toys.map(toy => {
    center = middle + flipped(toy.center - middle, flip)
    Toy { ..toy, center, angle: flipped(toward(toy.angle), flip).angle() }
  })

  Layout { eel: Eel { joints }, toys }
}

// The tank itself comes first.
fn with_mirror_images(layout: Layout) -> List<Tank> {
  [point(1.0, 1.0), point(-1.0, 1.0), point(1.0, -1.0), point(-1.0, -1.0)].map(
    flip => Tank.imagined(mirrored(layout, flip))
  )
}

fn glows_of(tanks: [Tank], toy: Int) -> List<Int> {
  tanks.map(tank => tank.reading(tank.layout.toys[toy]).glow())
}

fn are_alike(glows: [Int]) -> Bool { glows.all(glow => glows.all(other => glow - other <= 1)) }

test "a whisker over glass, or in water that's walled in, reads the same in a mirror" {
  marbles: List<(F64, F64)> =
    each([(272.0, 352.0), (272.0, 408.0), (328.0, 352.0), (328.0, 408.0)], [(300.0, 380.0)], [])
  toys = [toy_at(:bulb, 338.0, 380.0)] + marbles.map(((x, y)) => toy_at(:marble, x, y))
  glows = glows_of(with_mirror_images(Layout { eel: Eel.posed(point(272.0, 120.0), 0.0), toys }), 0)
  expect are_alike(glows)
  if marbles.is_empty() { expect glows == [44, 44, 44, 44] }
}

// Voltages are read to a tenth, so this is too little to show.
fn expect_same_voltages(layout: Layout) {
  tanks = with_mirror_images(layout)
  for cell in 0..120 * 75 {
    (column, row) = (cell % 120, cell / 120)
    for i, image in [(119 - column, row), (column, 74 - row), (119 - column, 74 - row)] {
      volts = tanks[i + 1].field.volts_of(image.1 * 120 + image.0)
      expect volts.is_near(tanks[0].field.volts_of(cell), 0.05)
    }
  }
}

// The marbles huddle round one spot, so that they wall in water, or one of the eel's ends.
test "any tank has the voltages of its mirror images, in water, metal, glass and skin" (
  pose: (u8, u8),
  spot: (u8, u8),
  marbles: [(u8, u8); 10],
  spoons: [(u8, u8, u8); 2],
) {
  set_time_limit(300s)
  eel = Eel.posed(point(700.0, 250.0), pi - F64(pose.0 % 40) / 100.0, curl: F64(pose.1) / 100.0)
  spots = [point(F64(spot.1) * 3.75, F64(spot.0) * 2.35), eel.head(), eel.joints[13], Point {}]
  middle = spots[spot.0 % 4]
  var toys = marbles.map(((way, far)) => {
    center = (middle + toward(F64(way)) * F64(30 + Int(far) % 70)).inside_tank(27.0)
    toy_at(:marble, center.x, center.y)
  })

  // The keys leave spoons at round places and angles.
  for (x, y, angle) in spoons {
    toys.push(
      toy_at(
        :spoon,
        F64(100 + Int(x) % 77 * 10),
        F64(80 + Int(y) % 44 * 10),
        angle: F64(angle % 8) * pi / 4.0,
      )
    )
  }

  expect_same_voltages(Layout { eel, toys })
}
