// Spoons, marbles and bulbs.
import browser
import math { pi, tau }
import ../rules/plane { Point, point }
import ../rules/toy { Toy, globe_radius }
import ./brush { Pen }

const shadow = "rgb(0 5 20 / 0.3)"

pub fn draw_spoon(pen: Pen, spoon: Toy) {
  brush.placed(pen, spoon.center + point(3.0, 5.0), spoon.angle, () => {
    pen.fill_style = shadow
    fill_spoon(pen)
  })

  brush.placed(pen, spoon.center, spoon.angle, () => {
    steel = pen.create_linear_gradient(0, -20, 0, 20)
    for (offset, color) in [
      (0.0, "#ffffff"), (0.4, "#dfe8f2"), (0.65, "#9dadc2"), (1.0, "#dbe4ee"),
    ] {
      steel.add_color_stop(offset, color)
    }

    pen.fill_style = steel
    fill_spoon(pen)
    brush.oval(pen, point(-59.0, 0.0), 24.0, 15.5, 0.0, "#8d9db4")
    brush.oval(pen, point(-58.0, 2.5), 21.0, 12.5, 0.0, "#b9c6d8")
    brush.oval(pen, point(-63.0, 7.0), 10.0, 3.0, 0.15, "rgb(255 255 255 / 0.85)")
    brush.line(pen, [point(10.0, -1.5), point(78.0, -3.0)], 1.5, "rgb(255 255 255 / 0.8)")
  })
}

fn fill_spoon(pen: Pen) {
  pen.begin_path()
  pen.move_to(-32, -8)
  pen.bezier_curve_to(-15, -2, 40, -7, 79, -9)
  pen.arc(79, 0, 9, -pi / 2.0, pi / 2.0)
  pen.bezier_curve_to(40, 7, -15, 2, -32, 8)
  pen.ellipse(-59, 0, 29, 20, 0, 0.35, tau - 0.35)
  pen.fill()
}

pub fn draw_marble(pen: Pen, marble: Toy) {
  radius = marble.kind.reach
  hue = (marble.number * 67 + 165) % 360
  brush.dot(pen, marble.center + point(3.0, 5.0), radius, shadow)
  brush.placed(pen, marble.center, 0.0, () => {
    glass = pen.create_radial_gradient(-6, -8, 2, 0, 0, radius)
    glass.add_color_stop(0, "rgb(200 245 255 / 0.12)")
    glass.add_color_stop(0.75, "rgb(150 225 235 / 0.28)")
    glass.add_color_stop(1, "rgb(215 250 255 / 0.7)")
    pen.fill_style = glass
    brush.fill_circle(pen, Point {}, radius)

    // The twist of color inside turns as the marble rolls.
    roll = (marble.center.x + marble.center.y) / radius
    brush.placed(pen, Point {}, roll, () => draw_twist(pen, hue))
    brush.arc(pen, Point {}, radius - 6.0, 1.1 * pi, 1.42 * pi, 3.5, "rgb(255 255 255 / 0.85)")
    brush.dot(pen, point(12.0, 15.0), 2.0, "rgb(255 255 255 / 0.6)")
  })
}

fn draw_twist(pen: Pen, hue: Int) {
  pen.fill_style = "hsl({hue} 75% 62% / 0.85)"
  pen.begin_path()
  pen.move_to(-21, 0)
  pen.bezier_curve_to(-6, -26, 6, 8, 21, 0)
  pen.bezier_curve_to(6, 26, -6, -8, -21, 0)
  pen.fill()
}

// The light that a bulb throws on the water. `glow` is from 0 to 1.
pub fn draw_light(pen: Pen, bulb: Toy, glow: F64) {
  if glow > 0.0 {
    brush.halo(pen, bulb.center, 45.0 + 125.0 * glow, bulb.tint().hue, 0.9 * glow)
  }
}

// A bulb that's lifted by a ripple looks nearer, and so larger.
pub fn draw_bulb(pen: Pen, bulb: Toy, glow: F64, lift: F64) {
  radius = globe_radius * (1.0 + 0.14 * lift)
  hue = bulb.tint().hue
  brush.dot(
    pen,
    bulb.center + point(6.0, 11.0 + 5.0 * lift),
    radius * (1.0 - glow),
    "rgb(0 5 20 / 0.22)",
  )
  brush.placed(pen, bulb.center, bulb.angle, () => {
    draw_whiskers(pen, bulb.kind.reach)
    draw_cap(pen)
    globe = pen.create_radial_gradient(0, 0, 2, 0, 0, radius)
    globe.add_color_stop(0, "hsl({hue} {shade(45, 100, glow)}% {shade(20, 100, glow)}%)")
    globe.add_color_stop(1, "hsl({hue} {shade(50, 100, glow)}% {shade(32, 70, glow)}%)")
    pen.fill_style = globe
    brush.fill_circle(pen, Point {}, radius)
    brush.stroke(pen, 1.5, "hsl({hue} 80% {shade(60, 88, glow)}%)")
    filament = [point(-3.0, 14.0), point(-7.0, 2.0), point(-3.5, 7.0), point(0.0, 3.0)]
    mirrored = filament.reversed().map(at => point(-at.x, at.y))
    brush.line(pen, filament.list() + mirrored, 1.4, "hsl(45 90% {shade(55, 100, glow)}% / 0.8)")
  })

  brush.arc(pen, bulb.center, radius - 4.5, 1.12 * pi, 1.42 * pi, 2.5, "rgb(255 255 255 / 0.55)")
}

fn shade(dark: Int, bright: Int, glow: F64) -> Text {
  (F64(dark) + F64(bright - dark) * glow).to_fixed(0)
}

fn draw_cap(pen: Pen) {
  pen.fill_style = "#b9a37a"
  pen.begin_path()
  pen.round_rect(-7.5, 13, 15, 14, 4)
  pen.fill()
  for y in [20.0, 23.5] {
    brush.line(pen, [point(-6.5, y), point(6.5, y)], 1.2, "#6f5f42")
  }
}

// Each wire curls out from the cap to a bead, which is just where its voltage is read.
fn draw_whiskers(pen: Pen, reach: F64) {
  for side in [-1.0, 1.0] {
    pen.begin_path()
    pen.move_to(6.0 * side, 23)
    pen.bezier_curve_to(26.0 * side, 28, 22.0 * side, 2, reach * side, 0)
    brush.stroke(pen, 2.0, "#e0a86b")
    brush.dot(pen, point(reach * side, 0.0), 4.2, "#ffd9a0")
  }
}
