// The bottom of the tank, and the light that plays on it.
import browser
import math { tau }
import ../rules/plane { Point, point, tank_height, tank_width }
import ../rules/wake { Wake }
import ./brush { Pen, scatter }

// The water's own color is the canvas's background, which the browser needn't paint again.
pub fn draw(pen: Pen, seconds: F64) {
  pen.clear_rect(-1, -1, tank_width + 2.0, tank_height + 2.0)
  draw_sand(pen)
  draw_shimmer(pen, seconds)
}

pub fn draw_ripples(pen: Pen, wake: Wake) {
  for swirl in wake.swirls {
    color = "rgb(180 235 255 / {(0.16 * swirl.vigor()).to_fixed(3)})"
    brush.arc(pen, swirl.center, swirl.radius(), 0.0, tau, 2.5, color)
  }
}

fn draw_sand(pen: Pen) {
  pen.fill_style = "rgb(170 225 235 / 0.1)"
  for grain in 0..160 {
    size = 1.0 + 1.5 * scatter(grain + 900)
    pen.fill_rect(scatter(grain) * tank_width, scatter(grain + 400) * tank_height, size, size)
  }
}

// A wobbling net of light, as in a paddling pool.
fn draw_shimmer(pen: Pen, seconds: F64) {
  pen.begin_path()
  for row in -1..9 {
    for column in -1..12 {
      here = knot(column, row, seconds)
      add_strand(pen, here, knot(column + 1, row, seconds), seconds)
      if (row + column) % 2 == 0 {
        add_strand(pen, here, knot(column, row + 1, seconds), seconds)
      }
    }
  }

  brush.stroke(pen, 3.0, "rgb(140 230 255 / 0.045)")
}

fn knot(column: Int, row: Int, seconds: F64) -> Point {
  phase = scatter(column * 31 + row + 100) * 20.0
  zigzag = if (row + column) % 2 == 0 { 14.0 } else { -14.0 }
  point(F64(column) * 86.0, F64(row) * 84.0 + zigzag)
    + point((seconds * 0.5 + phase).sin(), (seconds * 0.4 + phase * 1.7).cos()) * 17.0
}

fn add_strand(pen: Pen, from: Point, to: Point, seconds: F64) {
  bulge =
    (from + to) / 2.0 + (to - from).quarter_turn() * 0.2 * (seconds * 0.7 + from.x * 0.03).sin()
  pen.move_to(from.x, from.y)
  pen.quadratic_curve_to(bulge.x, bulge.y, to.x, to.y)
}
