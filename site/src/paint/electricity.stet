// What can't be seen in a real tank: the current, and the voltage.
import browser
import ../rules/field { Field }
import ../rules/levels { levels }
import ../rules/plane { Point, tank_height, tank_width }
import ../rules/streams { streams }
import ../rules/tank { Tank }
import ./brush { Pen }

// The ways to look at the tank.
pub table Lens | title: Str {
  current      | "Current"
  voltage      | "Voltage"
  lights       | "Just lights"
}

pub fn draw_voltage(pen: Pen, tank: Tank, wash: OffscreenCanvas) {
  if tank.battery.spark_left == 0 { return }
  pen.global_alpha = F64(tank.battery.strength()) / 100.0
  draw_wash(pen, tank.field, wash)
  draw_levels(pen, tank.field)
  pen.global_alpha = 1
}

// This is drawn over the spoons, so that the current can be seen to run along them.
pub fn draw_current(pen: Pen, tank: Tank, seconds: F64) {
  if tank.battery.spark_left == 0 { return }
  pen.save()
  pen.global_alpha = F64(tank.battery.strength()) / 100.0
  for i, stream in streams(tank.field, tank.eel()) {
    pen.begin_path()
    brush.add_line(pen, smoothed(stream))
    pen.set_line_dash(List<F64>())
    brush.stroke(pen, 1.4, "rgb(255 225 130 / 0.24)")
    pen.set_line_dash([3.0, 43.0])
    pen.line_dash_offset = 46.0 * brush.scatter(i) - seconds * 70.0
    brush.stroke(pen, 3.2, "rgb(255 205 70 / 0.9)")
  }

  pen.restore()
}

// Hides the steps from cell to cell.
fn smoothed(points: [Point]) -> List<Point> {
  List.filled_by(points.size, i => {
    (before, after) = (points[max(i - 1, 0)], points[min(i + 1, points.size - 1)])
    (before + points[i] + after) / 3.0
  })
}

// Tints the water coral where it's above zero volts, and blue where it's below. The wash has one
// pixel for each cell, and the browser blends them as it's stretched.
fn draw_wash(pen: Pen, field: Field, wash: OffscreenCanvas) {
  wash_pen = wash.get_context("2d") else return
  var pixels = List.filled(4 * field.voltages.size, u8(0))
  for cell in 0..field.voltages.size {
    volts = field.volts_of(cell)
    pixels[4 * cell] = if volts > 0.0 { 255 } else { 40 }
    pixels[4 * cell + 1] = if volts > 0.0 { 60 } else { 110 }
    pixels[4 * cell + 2] = if volts > 0.0 { 70 } else { 255 }
    pixels[4 * cell + 3] = u8((volts.abs() * 3.4).to_int_clamped(0, 255))
  }

  wash_pen.put_image_data(ImageData(pixels, wash.width), 0, 0)
  pen.draw_image(wash, 0, 0, tank_width, tank_height)
}

fn draw_levels(pen: Pen, field: Field) {
  stretches = levels(field)
  for (sign, color) in [(1.0, "#ffb59e88"), (-1.0, "#a5d6ff88"), (0.0, "#ffffffdd")] {
    pen.begin_path()
    for stretch in stretches {
      if stretch.volts.sign() == sign { brush.add_line(pen, [stretch.from, stretch.to]) }
    }

    brush.stroke(pen, 1.5, color)
  }
}
