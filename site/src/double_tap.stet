// A button may scroll the page or close a dialog, and so bring the eel or Tickle under the finger.
// The second half of a double tap on that button isn't meant for them.
import browser
import ./rules/plane { Point, point }

// A double tap's halves are within this time, and this many pixels, of each other.
const longest_pause = 500ms
const widest_slip = 50.0

// Where in the window a button has just been tapped.
var first_tap: Point? = none

task hear_buttons {
  // This captures, since a click in a dialog doesn't bubble this far.
  document.on_click(click => note(click), capture: true)
}

// Each tap on Tickle is meant. A click that a key makes has no place, and a `detail` of 0.
fn note(click: browser.PointerEvent) {
  button = click.target?.as<Element>()?.closest("button:not(#tickle)")
  if button is not none and click.detail > 0 { remember(point(click.client_x, click.client_y)) }
}

action remember(spot: Point) {
  restart if running

  @first_tap = spot
  await sleep(longest_pause)
  @first_tap = none
}

pub fn is_second_half(event: PointerEvent) -> Bool {
  @first_tap is some(first)
    and first.distance_to(point(event.client_x, event.client_y)) <= widest_slip
}
