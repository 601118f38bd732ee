// Paints a whole frame, from the bottom of the tank up to the surface.
import browser
import ../rules/frame { Frame }
import ../rules/layout { tank_grid }
import ../rules/tank { Tank }
import ./brush { Pen }
import ./creature
import ./electricity { Lens }
import ./toys
import ./water

// The canvases that last from frame to frame.
pub data Easel { pen: Pen, wash: OffscreenCanvas }

pub fn Easel.new(pen: Pen) -> Easel {
  Easel { pen, wash: OffscreenCanvas(tank_grid.columns, tank_grid.rows) }
}

pub fn Easel.draw(self, frame: Frame, tank: Tank, lens: Lens) {
  pen = @pen
  scale = frame.scale()
  if frame.is_upright() {
    pen.set_transform(0, scale, -scale, 0, frame.width, 0)
  } else {
    pen.set_transform(scale, 0, 0, scale, 0, 0)
  }

  pen.line_cap = :round
  pen.line_join = :round
  water.draw(pen, tank.seconds)
  if lens == :voltage { electricity.draw_voltage(pen, tank, @wash) }
  bulbs = tank.layout.all(:bulb).map(bulb => (bulb, F64(tank.reading(bulb).glow()) / 100.0))
  for (bulb, glow) in bulbs { toys.draw_light(pen, bulb, glow) }
  for spoon in tank.layout.all(:spoon) { toys.draw_spoon(pen, spoon) }
  if lens == :current { electricity.draw_current(pen, tank, tank.seconds) }
  for marble in tank.layout.all(:marble) { toys.draw_marble(pen, marble) }
  water.draw_ripples(pen, tank.wake)
  creature.draw(pen, frame, tank, tank.seconds)
  for (bulb, glow) in bulbs {
    idle_bob = 0.25 * (tank.seconds * 1.8 + F64(bulb.number) * 2.0).sin()
    toys.draw_bulb(pen, bulb, glow, tank.wake.swell_at(bulb.center) + idle_bob)
  }
}
