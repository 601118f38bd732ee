// Paints a whole frame, from the bottom of the tank up to the surface.
import browser
import ../rules/frame { Frame }
import ../rules/tank { Tank }
import ./brush { Pen }
import ./creature
import ./toys
import ./water

pub fn draw(pen: Pen, frame: Frame, tank: Tank) {
  scale = frame.scale()
  if frame.is_upright() {
    pen.set_transform(0, scale, -scale, 0, frame.width, 0)
  } else {
    pen.set_transform(scale, 0, 0, scale, 0, 0)
  }

  pen.line_cap = :round
  pen.line_join = :round
  water.draw(pen, tank.seconds)
  bulbs = tank.layout.all(:bulb).map(bulb => (bulb, F64(tank.reading(bulb).glow()) / 100.0))
  for (bulb, glow) in bulbs { toys.draw_light(pen, bulb, glow) }
  for spoon in tank.layout.all(:spoon) { toys.draw_spoon(pen, spoon) }
  for marble in tank.layout.all(:marble) { toys.draw_marble(pen, marble) }
  creature.draw(pen, frame, tank, tank.seconds)
  for (bulb, glow) in bulbs { toys.draw_bulb(pen, bulb, glow) }
}
