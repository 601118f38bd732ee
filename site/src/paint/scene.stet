// Paints a whole frame, from the bottom of the tank up to the surface.
import browser
import ../rules/frame { Frame }
import ../rules/layout { tank_grid }
import ../rules/tank { Tank }
import ../rules/toy { Toy }
import ./brush { Pen }
import ./creature
import ./electricity { Lens }
import ./labels
import ./toys
import ./water

// The canvases that last from frame to frame.
pub data Easel { pen: Pen, wash: OffscreenCanvas }

pub fn Easel.new(pen: Pen) -> Easel {
  Easel { pen, wash: OffscreenCanvas(tank_grid.columns, tank_grid.rows) }
}

// How the tank is to be shown.
pub data Look { frame: Frame, lens: Lens, chosen: Toy? }

pub fn Easel.draw(self, tank: Tank, look: Look) {
  set_up(@pen, look.frame)
  water.draw(@pen, tank.seconds)
  if look.lens == :voltage { electricity.draw_voltage(@pen, tank, @wash) }
  bulbs = tank.layout.all(:bulb).map(bulb => (bulb, F64(tank.reading(bulb).glow()) / 100.0))
  for (bulb, glow) in bulbs { toys.draw_light(@pen, bulb, glow) }
  for spoon in tank.layout.all(:spoon) { toys.draw_spoon(@pen, spoon) }
  if look.lens == :current { electricity.draw_current(@pen, tank, tank.seconds) }
  for marble in tank.layout.all(:marble) { toys.draw_marble(@pen, marble) }
  water.draw_ripples(@pen, tank.wake)
  creature.draw(@pen, look.frame, tank, tank.seconds)
  for (bulb, glow) in bulbs {
    idle_bob = 0.25 * (tank.seconds * 1.8 + F64(bulb.number) * 2.0).sin()
    toys.draw_bulb(@pen, bulb, glow, tank.wake.swell_at(bulb.center) + idle_bob)
  }

  draw_labels(@pen, tank, look)
}

// From here on, the pen draws in the tank's own units.
fn set_up(pen: Pen, frame: Frame) {
  scale = frame.scale()
  if frame.is_upright() {
    pen.set_transform(0, scale, -scale, 0, frame.width, 0)
  } else {
    pen.set_transform(scale, 0, 0, scale, 0, 0)
  }

  pen.line_cap = :round
  pen.line_join = :round
}

fn draw_labels(pen: Pen, tank: Tank, look: Look) {
  toy = look.chosen else return
  labels.draw_handles(pen, toy)
  if toy.kind == :bulb and tank.battery.spark_left > 0 and look.lens != :lights {
    labels.draw_voltages(pen, look.frame, toy, tank.reading(toy))
  }
}
