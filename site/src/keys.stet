// The keys that tickle the eel, and that pick things and move them.
import browser
import widgets/shortcuts { Command, Listener }
import ./picking
import ./rules/eel { tail_joint }
import ./rules/plane { Point, point }
import ./screen
import ./touches

// How far one press of an arrow key moves something, in the tank's units.
const stride = 10.0

pub type Order = tickle | head | tail | next_toy | move(Point) | turn(F64)

pub const commands: List<Command<Order>> = [
  Command { id: :tickle, label: "Tickle the eel", keys: "t" },
  Command { id: :head, label: "Pick its head", keys: "h" },
  Command { id: :tail, label: "Pick its tail", keys: "l" },
  Command { id: :next_toy, label: "Pick the next toy", keys: "n" },
  Command { id: :move(point(-stride, 0.0)), label: "Move it left", keys: "left" },
  Command { id: :move(point(stride, 0.0)), label: "Move it right", keys: "right" },
  Command { id: :move(point(0.0, -stride)), label: "Move it up", keys: "up" },
  Command { id: :move(point(0.0, stride)), label: "Move it down", keys: "down" },
  Command { id: :turn(-5.0), label: "Turn it left", keys: "q" },
  Command { id: :turn(5.0), label: "Turn it right", keys: "e" },
]

var listener = Listener()

pub fn press(event: KeyEvent) {
  order = @listener.press(event, commands) else return

  // If the focus stayed on the row of tricks, the next arrow key would change the trick.
  if order is :head | :tail | :next_toy and document.get_element_by_id("tank") is some(tank) {
    tank.focus(prevent_scroll: true)
  }

  match order {
    // A key that's held down would otherwise empty the eel in a moment.
    :tickle => if not event.repeat { touches.tickle() }
    :head => picking.pick_joint(0)
    :tail => picking.pick_joint(tail_joint)
    :next_toy => picking.pick_next_toy()
    :move(step) => touches.move_picked(screen.frame.turned(step))
    :turn(degrees) => touches.turn_picked(degrees)
  }
}
