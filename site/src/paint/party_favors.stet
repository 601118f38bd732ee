// What a party trick adds to the picture: pegs, wishes and confetti.
import browser
import math { pi, tau }
import ../rules/eel { Eel, girth }
import ../rules/frame { Frame }
import ../rules/plane { Point, point, tank_height, tank_width, toward }
import ../rules/toy { Toy, Wish }
import ./brush { Pen, ink, scatter }

const ribbon_color = "#ff6fb5"
const confetti_seconds = 3.5

// A tied bulb sits in a square frame, and one that swivels sits in a round one.
pub fn draw_tether(pen: Pen, bulb: Toy) {
  if bulb.tether == :loose { return }
  brush.placed(pen, bulb.center, bulb.angle, () => {
    pen.begin_path()
    if bulb.tether == :tied {
      pen.round_rect(-26, -26, 52, 56, 8)
    } else {
      pen.arc(0, 0, bulb.kind.reach, 0, tau)
    }

    pen.set_line_dash([4.0, 6.0])
    brush.stroke(pen, 2.0, "rgb(255 255 255 / 0.35)")
  })
}

// Bows show that the eel is tied in place.
pub fn draw_ribbons(pen: Pen, eel: Eel) {
  for joint in [6, 20] {
    draw_ribbon(pen, eel.joints[joint], eel.forward(joint).angle(), girth(joint) + 12.0)
  }
}

// A spoon or a marble that's tied has a bow too.
pub fn draw_toy_ribbon(pen: Pen, toy: Toy) {
  if toy.kind == :bulb or toy.tether != :tied { return }
  draw_ribbon(pen, toy.center, toy.angle, if toy.kind == :spoon { 20.0 } else { toy.kind.reach })
}

fn draw_ribbon(pen: Pen, center: Point, angle: F64, reach: F64) {
  brush.placed(pen, center, angle, () => {
    brush.line(pen, [point(0.0, -reach), point(0.0, reach)], 6.0, ribbon_color)
    for side in [-1.0, 1.0] {
      brush.dot(pen, point(0.0, reach * side), 5.0, "#fff7dd")
      brush.polygon(pen, [Point {}, point(15.0 * side, -9.0), point(15.0 * side, 9.0)], "#ff9ccd")
    }

    brush.dot(pen, Point {}, 4.5, ribbon_color)
  })
}

// A wish sits on its bulb's shoulder. Straight above, it would be halfway to the next one in a row.
pub fn place_of_wish(bulb: Toy) -> Point {
  (bulb.center + toward(bulb.angle - 0.3 * pi) * 27.0).inside_tank(15.0)
}

// A sun or a moon in a ring of the bulb's own color, which turns green once the wish is granted.
pub fn draw_wish(pen: Pen, frame: Frame, bulb: Toy, wish: Wish, is_happy: Bool) {
  (paper, pencil) = if is_happy { ("#6df0a8", ink) } else { (ink, "#fff3c4") }
  brush.placed(pen, place_of_wish(bulb), brush.level(frame), () => {
    brush.dot(pen, Point {}, 13.0, paper)
    brush.stroke(pen, 3.0, "hsl({bulb.tint().hue} 90% 65%)")
    if wish == :dark {
      brush.dot(pen, Point {}, 8.5, pencil)
      brush.dot(pen, point(4.0, -3.0), 7.0, paper)
    } else {
      brush.dot(pen, Point {}, 4.2, pencil)
      for ray in 0..8 {
        way = toward(F64(ray) * tau / 8.0)
        brush.line(pen, [way * 7.0, way * 9.5], 1.8, pencil)
      }
    }
  })
}

// A burst from the middle of the tank, `age` seconds after it began.
pub fn draw_confetti(pen: Pen, age: F64) {
  if age >= confetti_seconds { return }
  pen.global_alpha = min(1.0, confetti_seconds - age)
  for piece in 0..140 {
    reach = (80.0 + 480.0 * scatter(piece + 300)) * (1.0 - (-age * 2.5).exp()) + age * 12.0
    place = point(tank_width, tank_height) / 2.0 + toward(tau * scatter(piece)) * reach
    brush.placed(pen, place, F64(piece) + age * 2.0, () => {
      pen.fill_style = "hsl({piece * 47 % 360} 95% 68%)"
      pen.fill_rect(-6, 0, 12, 7.0 * (age * 7.0 + F64(piece)).cos())
    })
  }

  pen.global_alpha = 1
}
