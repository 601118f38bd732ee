// Marks and words that lie over the tank.
import browser
import math { tau }
import ../rules/frame { Frame }
import ../rules/glow { Decivolts, Reading }
import ../rules/plane { Capsule, Point, point }
import ../rules/toy { Toy }
import ../rules/wording
import ./brush { Pen, ink, minus_color, plus_color }

// Rings the picked toy, and the ends by which it can be turned.
pub fn draw_handles(pen: Pen, toy: Toy) {
  (first, second) = toy.ends()
  match toy.kind {
    :bulb => for tip in [first, second] { draw_ring(pen, tip, 10.0) }
    :spoon => draw_ring(pen, second, 17.0)
    :marble => draw_ring(pen, toy.center, toy.kind.reach + 6.0)
  }
}

pub fn draw_ring(pen: Pen, center: Point, radius: F64) {
  brush.arc(pen, center, radius, 0.0, tau, 2.0, "#ffffffcc")
}

// Writes each whisker's voltage beyond its tip.
pub fn draw_voltages(pen: Pen, frame: Frame, bulb: Toy, reading: Reading, toys: [Toy]) {
  (first, second) = bulb.ends()
  shapes = toys.flat_map(toy => toy.shapes())
  draw_voltage(pen, frame, first, bulb.center, reading.first, shapes)
  draw_voltage(pen, frame, second, bulb.center, reading.second, shapes)
}

// A tag steps back from the toys if there's room nearby. It has a thin outline and no pill, so
// whatever is still under it shows through.
fn draw_voltage(
  pen: Pen,
  frame: Frame,
  tip: Point,
  center: Point,
  tenths: Decivolts,
  shapes: [Capsule],
) {
  (outward, across) = ((tip - center).direction(), frame.turned(point(1.0, 0.0)))

  // An upright tank is on a small screen, where words have to be larger to be read.
  size = if frame.is_upright() { 21.0 } else { 15.0 }
  clearance = 14.0 + size + 1.6 * size * outward.dot(across).abs()
  spots = List.filled_by(12, step => tip + outward * (clearance + 4.0 * F64(step)))
  place = spots.first_where(spot => is_clear(spot, across * size, shapes)) else spots[0]
  color = if tenths > 0 { plus_color } else if tenths < 0 { minus_color } else { "white" }
  text = wording.signed_volts(tenths)
  place_tag(pen, frame, text, place, size, _ => {
    brush.write(pen, text, point(0.0, 1.0), size, color, outline: "#0c0a24cc")
  })
}

// A tag is about one `step` high, and five long.
fn is_clear(center: Point, step: Point, shapes: [Capsule]) -> Bool {
  [-2.0, -1.0, 0.0, 1.0, 2.0].all(steps => {
    shapes.all(shape => shape.gap_to(center + step * steps) > 0.6 * step.length())
  })
}

pub fn draw_speech(pen: Pen, frame: Frame, text: Str, center: Point) {
  brush.dot(pen, center + frame.turned(point(-32.0, 30.0)), 6.0, "white")
  brush.dot(pen, center + frame.turned(point(-42.0, 45.0)), 3.5, "white")
  size = 22.0
  place_tag(pen, frame, text, center, size, half => {
    pen.fill_style = "white"
    pen.begin_path()
    pen.round_rect(-half.x, -half.y, 2.0 * half.x, 2.0 * half.y, half.y)
    pen.fill()
    brush.write(pen, text, point(0.0, 1.0), size, ink)
  })
}

// Keeps words level and inside the tank. `draw` is given half their width and height.
fn place_tag(pen: Pen, frame: Frame, text: Str, center: Point, size: F64, draw: fn(Point)) {
  half = point(F64(text.char_count()) * size * 0.3 + 9.0, size * 0.82)
  room = if frame.is_upright() { point(half.y, half.x) } else { half }
  brush.placed(pen, center.with_room(room + 4.0), brush.level(frame), () => draw(half))
}
