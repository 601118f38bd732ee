// Paints a whole frame, from the bottom of the tank up to the surface.
import browser
import ../rules/frame { Frame }
import ../rules/hand { Pick }
import ../rules/judge
import ../rules/layout { tank_grid }
import ../rules/plane { point }
import ../rules/tank { Tank }
import ../rules/toy { Toy }
import ./brush { Pen }
import ./creature
import ./electricity { Lens }
import ./labels
import ./party_favors
import ./toys
import ./water

// The canvases that last from frame to frame.
pub data Easel { pen: Pen, wash: OffscreenCanvas }

pub fn Easel.new(pen: Pen) -> Easel {
  Easel { pen, wash: OffscreenCanvas(tank_grid.columns, tank_grid.rows) }
}

// How the tank is to be shown.
pub data Look { frame: Frame, lens: Lens, pick: Pick?, metered: Toy?, won_at: F64?, speech: Text? }

pub fn Easel.draw(self, tank: Tank, look: Look) {
  // For someone who has asked for less motion, whatever is only decoration holds still.
  clock = if tank.is_calm { 0.0 } else { tank.seconds }
  set_up(@pen, look.frame)
  water.draw(@pen, clock)
  if look.lens == :voltage { electricity.draw_voltage(@pen, tank, @wash) }
  bulbs = tank.layout.all(:bulb).map(bulb => (bulb, F64(tank.reading(bulb).glow()) / 100.0))
  for (bulb, glow) in bulbs { toys.draw_light(@pen, bulb, glow) }
  for spoon in tank.layout.all(:spoon) { toys.draw_spoon(@pen, spoon) }
  if look.lens == :current { electricity.draw_current(@pen, tank, clock) }
  for marble in tank.layout.all(:marble) { toys.draw_marble(@pen, marble) }
  for toy in tank.layout.toys { party_favors.draw_toy_ribbon(@pen, toy) }
  if not tank.is_calm { water.draw_ripples(@pen, tank.wake) }
  creature.draw(@pen, look.frame, tank, clock)
  if tank.layout.is_eel_tied { party_favors.draw_ribbons(@pen, tank.eel()) }
  for (bulb, glow) in bulbs {
    party_favors.draw_tether(@pen, bulb)
    idle_bob = 0.25 * (clock * 1.8 + F64(bulb.number) * 2.0).sin()
    toys.draw_bulb(@pen, bulb, glow, tank.wake.swell_at(bulb.center) + idle_bob)
  }

  draw_labels(@pen, tank, look)
  if look.won_at is some(time) and not tank.is_calm {
    party_favors.draw_confetti(@pen, tank.seconds - time)
  }
}

// From here on, the pen draws in the tank's own units.
fn set_up(pen: Pen, frame: Frame) {
  scale = frame.scale()
  if frame.is_upright() {
    pen.set_transform(0, scale, -scale, 0, frame.width, 0)
  } else {
    pen.set_transform(scale, 0, 0, scale, 0, 0)
  }

  pen.line_cap = :round
  pen.line_join = :round
}

fn draw_labels(pen: Pen, tank: Tank, look: Look) {
  for bulb in tank.layout.toys {
    wish = bulb.wish else continue
    party_favors.draw_wish(pen, look.frame, bulb, wish, judge.is_happy(tank, bulb))
  }

  if look.pick is some(pick) { draw_pick(pen, tank, pick) }
  if look.metered is some(bulb) and tank.battery.spark_left > 0 and look.lens != :lights {
    labels.draw_voltages(pen, look.frame, bulb, tank.reading(bulb), tank.layout.toys)
  }

  if look.speech is some(words) {
    above = look.frame.turned(point(78.0, -84.0))
    labels.draw_speech(pen, look.frame, words, tank.eel().head() + above)
  }
}

fn draw_pick(pen: Pen, tank: Tank, pick: Pick) {
  match pick {
    :joint(joint) => labels.draw_ring(pen, tank.eel().joints[joint], 38.0)
    :toy(id) => {
      toy = tank.layout.find(id) else return
      if tank.layout.hold_on(toy) != :tied { labels.draw_handles(pen, toy) }
    }
  }
}
