// Marks and words that lie over the tank.
import browser
import math { tau }
import ../rules/frame { Frame }
import ../rules/glow { Decivolts, Reading }
import ../rules/plane { Point, point }
import ../rules/toy { Toy }
import ../rules/wording
import ./brush { Pen, ink, minus_color, plus_color }

// Rings the chosen toy, and the ends by which it can be turned.
pub fn draw_handles(pen: Pen, toy: Toy) {
  (first, second) = toy.ends()
  match toy.kind {
    :bulb => for tip in [first, second] { draw_ring(pen, tip, 10.0) }
    :spoon => draw_ring(pen, second, 17.0)
    :marble => draw_ring(pen, toy.center, toy.kind.reach + 6.0)
  }
}

pub fn draw_ring(pen: Pen, center: Point, radius: F64) {
  brush.arc(pen, center, radius, 0.0, tau, 2.0, "#ffffffcc")
}

// Writes each whisker's voltage just beyond its tip.
pub fn draw_voltages(pen: Pen, frame: Frame, bulb: Toy, reading: Reading) {
  (first, second) = bulb.ends()
  draw_voltage(pen, frame, first, bulb.center, reading.first)
  draw_voltage(pen, frame, second, bulb.center, reading.second)
}

fn draw_voltage(pen: Pen, frame: Frame, tip: Point, center: Point, tenths: Decivolts) {
  outward = (tip - center).direction()

  // An upright tank is on a small screen, where words have to be larger to be read.
  size = if frame.is_upright() { 21.0 } else { 15.0 }
  clearance = 14.0 + size + 1.6 * size * outward.dot(frame.turned(point(1.0, 0.0))).abs()
  color = if tenths > 0 { plus_color } else if tenths < 0 { minus_color } else { "white" }
  draw_tag(
    pen,
    frame,
    wording.signed_volts(tenths),
    tip + outward * clearance,
    size,
    color,
    "#0c0a24d9",
  )
}

pub fn draw_speech(pen: Pen, frame: Frame, text: Str, center: Point) {
  brush.dot(pen, center + frame.turned(point(-32.0, 30.0)), 6.0, "white")
  brush.dot(pen, center + frame.turned(point(-42.0, 45.0)), 3.5, "white")
  draw_tag(pen, frame, text, center, 22.0, ink, "white")
}

// Words on a pill, which is kept inside the tank.
fn draw_tag(pen: Pen, frame: Frame, text: Str, center: Point, size: F64, color: Str, paper: Str) {
  half = point(F64(text.char_count()) * size * 0.3 + 9.0, size * 0.82)
  room = if frame.is_upright() { point(half.y, half.x) } else { half }
  brush.placed(pen, center.with_room(room + 4.0), brush.level(frame), () => {
    pen.fill_style = paper
    pen.begin_path()
    pen.round_rect(-half.x, -half.y, 2.0 * half.x, 2.0 * half.y, half.y)
    pen.fill()
    brush.write(pen, text, point(0.0, 1.0), size, color)
  })
}
