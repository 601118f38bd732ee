// Small drawing steps that the other files here share.
import browser
import math { pi, tau }
import ../rules/frame { Frame }
import ../rules/plane { Point }

pub type Pen = CanvasRenderingContext2D

// The colors of the eel's two ends, and of the voltages near each.
pub const plus_color = "#ff8a6b"
pub const minus_color = "#62b8ff"
pub const ink = "#1b1533"

pub fn fill_circle(pen: Pen, center: Point, radius: F64) {
  pen.begin_path()
  pen.arc(center.x, center.y, radius, 0, tau)
  pen.fill()
}

pub fn dot(pen: Pen, center: Point, radius: F64, color: Str) {
  pen.fill_style = color
  fill_circle(pen, center, radius)
}

pub fn oval(pen: Pen, center: Point, length: F64, width: F64, angle: F64, color: Str) {
  pen.fill_style = color
  pen.begin_path()
  pen.ellipse(center.x, center.y, length, width, angle, 0, tau)
  pen.fill()
}

pub fn stroke(pen: Pen, width: F64, color: Str) {
  pen.line_width = width
  pen.stroke_style = color
  pen.stroke()
}

pub fn arc(pen: Pen, center: Point, radius: F64, from: F64, to: F64, width: F64, color: Str) {
  pen.begin_path()
  pen.arc(center.x, center.y, radius, from, to)
  stroke(pen, width, color)
}

// Adds a line through the points to the pen's path.
pub fn add_line(pen: Pen, points: [Point]) {
  for i, at in points {
    if i == 0 { pen.move_to(at.x, at.y) } else { pen.line_to(at.x, at.y) }
  }
}

pub fn line(pen: Pen, points: [Point], width: F64, color: Str) {
  pen.begin_path()
  add_line(pen, points)
  stroke(pen, width, color)
}

pub fn polygon(pen: Pen, corners: [Point], color: Str) {
  pen.fill_style = color
  pen.begin_path()
  add_line(pen, corners)
  pen.fill()
}

// Adds a pool of colored light to what's there.
pub fn halo(pen: Pen, center: Point, radius: F64, hue: Int, strength: F64) {
  light = pen.create_radial_gradient(center.x, center.y, 0, center.x, center.y, radius)
  for (offset, share) in [(0.0, 1.0), (0.2, 0.55), (0.45, 0.2), (0.7, 0.06), (1.0, 0.0)] {
    light.add_color_stop(offset, "hsl({hue} 100% 60% / {(strength * share).to_fixed(3)})")
  }

  pen.global_composite_operation = :lighter
  pen.fill_style = light
  fill_circle(pen, center, radius)
  pen.global_composite_operation = :source_over
}

// Draws with the origin at `origin`, and the x axis along `angle`.
pub fn placed(pen: Pen, origin: Point, angle: F64, draw: fn()) {
  pen.save()
  pen.translate(origin.x, origin.y)
  pen.rotate(angle)
  draw()
  pen.restore()
}

// The angle at which faces and words are the right way up on the screen.
pub fn level(frame: Frame) -> F64 {
  if frame.is_upright() { -pi / 2.0 } else { 0.0 }
}

pub fn write(pen: Pen, text: Str, at: Point, size: F64, color: Str, outline: Str? = none) {
  pen.font = "700 {size.to_fixed(0)}px ui-rounded, system-ui, sans-serif"
  pen.text_align = :center
  pen.text_baseline = :middle
  if outline is some(edge) {
    pen.line_width = 2.5
    pen.stroke_style = edge
    pen.stroke_text(text, at.x, at.y)
  }

  pen.fill_style = color
  pen.fill_text(text, at.x, at.y)
}

// A number from 0 to 1 that looks random, and is the same in every frame.
pub fn scatter(seed: Int) -> F64 { (F64(seed * seed + 7).sin() * 43758.5453).floor_mod(1.0) }
