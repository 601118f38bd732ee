// The eel, with its plus end in coral and its minus end in blue.
import browser
import math { pi }
import ../rules/battery { Mood }
import ../rules/eel { Eel, girth, joint_count, tail_joint }
import ../rules/frame { Frame }
import ../rules/plane { Point, point }
import ../rules/tank { Tank }
import ./brush { Pen, ink, minus_color, plus_color }

const skin_color = "#7d5be0"

pub fn draw(pen: Pen, frame: Frame, tank: Tank, seconds: F64) {
  body = tank.eel()
  strength = F64(tank.battery.strength()) / 100.0
  if strength > 0.0 {
    brush.halo(pen, body.head(), 90.0, 12, 0.7 * strength)
    brush.halo(pen, body.tail(), 90.0, 208, 0.7 * strength)
  }

  shadow = frame.turned(point(5.0, 9.0))
  brush.polygon(pen, outline(body, girth).map(at => at + shadow), "rgb(0 5 20 / 0.3)")
  fin = outline(body, joint => girth(joint) + fin_width(joint, seconds))
  brush.polygon(pen, fin, "rgb(190 150 255 / 0.4)")
  draw_tail_fin(pen, body, seconds)
  brush.polygon(pen, outline(body, girth), skin_color)
  brush.polygon(pen, outline(body, joint => girth(joint) * 0.55), "#9677f0")
  draw_spots(pen, body, strength, seconds)
  brush.placed(pen, body.tail(), brush.level(frame), () => draw_minus(pen))
  brush.oval(pen, body.head(), 31.0, 26.0, body.forward(0).angle(), plus_color)
  tilt = 0.3 * tank.giggle() * (seconds * 18.0).sin()
  brush.placed(pen, body.head(), brush.level(frame) + tilt, () => {
    draw_hat(pen)
    draw_face(pen, tank.battery.mood(), tank.giggle() > 0.0, seconds)
  })
}

// Down one side of the body and back up the other, with the corners rounded off.
fn outline(body: Eel, width: fn(Int) -> F64) -> List<Point> {
  var corners = List<Point>()
  for step in 0..2 * joint_count {
    joint = if step < joint_count { step } else { 2 * joint_count - 1 - step }
    side = if step < joint_count { 1.0 } else { -1.0 }
    corners.push(body.joints[joint] + body.forward(joint).quarter_turn() * width(joint) * side)
  }

  var rounded = List<Point>()
  for i in 1..corners.size {
    rounded.push(corners[i - 1] * 0.75 + corners[i] * 0.25)
    rounded.push(corners[i - 1] * 0.25 + corners[i] * 0.75)
  }

  rounded
}

fn fin_width(joint: Int, seconds: F64) -> F64 {
  (F64(joint) / F64(tail_joint) * pi).sin() * (8.0 + 3.5 * (F64(joint) * 1.3 - seconds * 4.0).sin())
}

fn draw_tail_fin(pen: Pen, body: Eel, seconds: F64) {
  angle = (-body.forward(tail_joint)).angle() + 0.15 * (seconds * 2.5).sin()
  brush.placed(pen, body.tail(), angle, () => {
    for side in [-1.0, 0.0, 1.0] {
      center = point(20.0 - 4.0 * side.abs(), 11.0 * side)
      brush.oval(pen, center, 19.0, 9.0, 0.6 * side, "rgb(98 184 255 / 0.55)")
    }
  })
}

// While the eel sparks, light runs along its spots from tail to head, as the current does inside
// it.
fn draw_spots(pen: Pen, body: Eel, strength: F64, seconds: F64) {
  for joint in 3..tail_joint - 1 by 2 {
    shine = strength * (0.65 + 0.35 * (F64(joint) * 0.5 + seconds * 7.0).sin())
    brush.dot(pen, body.joints[joint], girth(joint) * 0.26, "#c3b0ff")
    color = "rgb(255 244 150 / {shine.to_fixed(2)})"
    brush.dot(pen, body.joints[joint], girth(joint) * 0.36, color)
  }
}

fn draw_minus(pen: Pen) {
  brush.dot(pen, Point {}, 16.0, minus_color)
  brush.line(pen, [point(-7.0, 0.0), point(7.0, 0.0)], 4.0, ink)
}

// The party hat carries the plus sign.
fn draw_hat(pen: Pen) {
  brush.placed(pen, point(7.0, -21.0), 0.3, () => {
    brush.polygon(pen, [point(-16.0, 1.0), point(0.0, -38.0), point(16.0, 1.0)], "#ffe066")
    brush.line(pen, [point(-15.0, 1.0), point(15.0, 1.0)], 5.0, "#fff7dd")
    brush.dot(pen, point(0.0, -38.0), 5.0, "#ff6fb5")
    brush.line(pen, [point(-5.5, -12.0), point(5.5, -12.0)], 3.5, ink)
    brush.line(pen, [point(0.0, -17.5), point(0.0, -6.5)], 3.5, ink)
  })
}

fn draw_face(pen: Pen, mood: Mood, is_laughing: Bool, seconds: F64) {
  is_blinking = seconds.floor_mod(4.0) > 3.85
  for side in [-1.0, 1.0] {
    eye = point(10.0 * side, -5.0)
    brush.dot(pen, point(17.0 * side, 7.0), 4.5, "rgb(255 70 110 / 0.45)")
    if is_laughing {
      brush.arc(pen, eye + point(0.0, 3.0), 6.0, 1.1 * pi, 1.9 * pi, 3.0, ink)
    } else if mood == :napping or is_blinking {
      brush.arc(pen, eye - point(0.0, 2.0), 6.0, 0.15 * pi, 0.85 * pi, 2.5, ink)
    } else {
      brush.dot(pen, eye, 8.0, "white")
      brush.dot(pen, eye + point(-side, 1.0), 4.4, ink)
      brush.dot(pen, eye + point(1.5 - side, -0.7), 1.5, "white")
    }
  }

  match mood {
    :ready => brush.arc(pen, point(0.0, 6.0), 8.0, 0.15 * pi, 0.85 * pi, 2.5, ink)
    :sparking => draw_grin(pen)
    :napping => draw_snore(pen, seconds)
  }
}

fn draw_grin(pen: Pen) {
  pen.fill_style = ink
  pen.begin_path()
  pen.arc(0, 7, 10, 0, pi)
  pen.fill()
  brush.oval(pen, point(0.0, 13.5), 5.0, 3.0, 0.0, "#ff5c8a")
}

fn draw_snore(pen: Pen, seconds: F64) {
  brush.dot(pen, point(0.0, 11.0), 3.5 + (seconds * 3.0).sin(), ink)
  for letter in 0..3 {
    rise = (seconds * 0.4 + F64(letter) / 3.0).floor_mod(1.0)
    color = "rgb(220 235 255 / {(rise * pi).sin().to_fixed(2)})"
    brush.write(
      pen,
      "z",
      point(-26.0 - 30.0 * rise, -20.0 - 50.0 * rise),
      16.0 + 18.0 * rise,
      color,
    )
  }
}
