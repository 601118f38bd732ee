// What can't be seen in a real tank: the current, and the voltage.
import browser
import math
import ../rules/field { Field }
import ../rules/levels { levels }
import ../rules/plane { Point, point, tank_height, tank_width }
import ../rules/streams { streams }
import ../rules/tank { Tank }
import ./brush { Pen }

const spark_gap = 46.0
const spark_speed = 70.0

// The ways to look at the tank.
pub table Lens | title: Str {
  current      | "Current"
  voltage      | "Voltage"
  lights       | "Just lights"
}

pub fn draw_voltage(pen: Pen, tank: Tank, wash: OffscreenCanvas) {
  if tank.battery.spark_left == 0 { return }
  pen.global_alpha = F64(tank.battery.strength()) / 100.0
  draw_wash(pen, tank.field, wash)
  draw_levels(pen, tank.field)
  pen.global_alpha = 1
}

// This is drawn over the spoons, so that the current can be seen to run along them.
pub fn draw_current(pen: Pen, tank: Tank, seconds: F64) {
  if tank.battery.spark_left == 0 { return }
  pen.global_alpha = F64(tank.battery.strength()) / 100.0
  pen.fill_style = "#ffcd46"
  for i, stream in streams(tank.field, tank.eel()) {
    points = smoothed(stream)
    brush.line(pen, points, 1.0, "rgb(255 225 130 / 0.33)")
    draw_sparks(
      pen,
      points,
      (seconds * spark_speed + spark_gap * brush.scatter(i)).floor_mod(spark_gap),
    )
  }

  pen.global_alpha = 1
}

// Hides the steps from cell to cell, and halves the points that there are to draw.
fn smoothed(points: [Point]) -> List<Point> {
  List.filled_by(points.size / 2 + 1, i => {
    near = points[max(2 * i - 1, 0)..min(2 * i + 2, points.size)]
    point(math.sum_of(near, at => at.x), math.sum_of(near, at => at.y)) / F64(near.size)
  })
}

// Beads a line with sparks, the first of which is `start` along it. Dashes are far slower to paint.
fn draw_sparks(pen: Pen, points: [Point], start: F64) {
  var ahead = start
  for i in 1..points.size {
    step = points[i] - points[i - 1]
    if ahead < step.length() {
      brush.fill_circle(pen, points[i - 1] + step.direction() * ahead, 2.0)
      ahead += spark_gap
    }

    ahead -= step.length()
  }
}

// Tints the water coral where it's above zero volts, and blue where it's below. The wash has one
// pixel for each cell, and the browser blends them as it's stretched.
fn draw_wash(pen: Pen, field: Field, wash: OffscreenCanvas) {
  wash_pen = wash.get_context("2d") else return
  var pixels = List.filled(4 * field.voltages.size, u8(0))
  for cell in 0..field.voltages.size {
    volts = field.volts_of(cell)
    pixels[4 * cell] = if volts > 0.0 { 255 } else { 40 }
    pixels[4 * cell + 1] = if volts > 0.0 { 60 } else { 110 }
    pixels[4 * cell + 2] = if volts > 0.0 { 70 } else { 255 }
    pixels[4 * cell + 3] = u8((volts.abs() * 3.4).to_int_clamped(0, 255))
  }

  wash_pen.put_image_data(ImageData(pixels, wash.width), 0, 0)
  pen.draw_image(wash, 0, 0, tank_width, tank_height)
}

fn draw_levels(pen: Pen, field: Field) {
  stretches = levels(field)
  for (sign, color) in [(1.0, "#ffb59e88"), (-1.0, "#a5d6ff88"), (0.0, "#ffffffdd")] {
    pen.begin_path()
    for stretch in stretches {
      if stretch.volts.sign() == sign { brush.add_line(pen, [stretch.from, stretch.to]) }
    }

    brush.stroke(pen, 1.5, color)
  }
}
