// The canvas that shows the tank.
import browser
import ../double_tap
import ../paint/scene { Easel, Look }
import ../picking
import ../play
import ../rules/frame { Frame }
import ../rules/hand
import ../rules/plane { Point, point }
import ../screen
import ../speech
import ../touches

// More pixels than this cost time, and can't be seen.
const sharpest_ratio = 2.0

// A press that strays further than this many pixels is a drag, and not a tap.
const tap_slack = 7.0

// The one pointer that's holding something. Any other finger is ignored until it's lifted.
// It's followed in the window, from `start` to `last`, so that a page which moves under it moves
// nothing in the tank. `hand` is where that has brought it, in the tank.
data Press { pointer: Int, start: Point, last: Point, hand: Point, is_tap: Bool = true }

var press: Press? = none
var is_over_something = false

fn frame_of(event: PointerEvent) -> Frame { Frame { width: event.width, height: event.height } }

fn place_of(event: PointerEvent) -> Point { frame_of(event).to_tank(point(event.x, event.y)) }

fn begin_press(event: PointerEvent) {
  if event.button != 0 or @press is some(press) and press.pointer != event.id { return }
  if double_tap.is_second_half(event) { return }
  (spot, place) = (point(event.client_x, event.client_y), place_of(event))
  if touches.take_hold(place, event.touch) {
    @press = Press { pointer: event.id, start: spot, last: spot, hand: place }
  }
}

fn move_pointer(event: PointerEvent) {
  if edit @press is some(press) {
    if press.pointer != event.id { return }
    spot = point(event.client_x, event.client_y)
    press.hand += frame_of(event).step_in_tank(spot - press.last)
    press.last = spot
    if press.start.distance_to(spot) > tap_slack { press.is_tap = false }
    if not press.is_tap { touches.move_hand(press.hand) }
  } else {
    @is_over_something = hand.grab(play.tank.layout, place_of(event)) is not none
  }
}

fn end_press(event: PointerEvent, is_canceled: Bool) {
  if @press is some(press) and press.pointer == event.id {
    touches.let_go(press.is_tap and not is_canceled)
    @press = none
  }
}

// A button that's let go in another window is never reported.
task let_go_on_leaving {
  loop {
    await Window.wait_for(["blur"])
    touches.let_go(false)
    @press = none
  }
}

pub view Stage() {
  <div class="stage">
    <canvas
      id="tank"
      tabindex="-1"
      role="img"
      aria-label="The tank"
      class.can-grab={@is_over_something}
      class.grabbing={@press is not none}
      on.mount={await paint(element)}
      on.pointerdown={begin_press(event)}
      on.pointermove={move_pointer(event)}
      on.pointerup={end_press(event, false)}
      on.pointercancel={end_press(event, true)}
    ></canvas>
    <p class="sr-only speech" aria-live="polite">{speech.words else ""}</p>
  </div>
}

fn paint(canvas: HTMLCanvasElement) {
  pen = canvas.get_context("2d") else return
  easel = Easel(pen)
  loop {
    _ = await Window.next_frame()
    fit(canvas)
    easel.draw(play.tank, look())
  }
}

fn look() -> Look {
  Look {
    frame: screen.frame,
    lens: screen.lens,
    pick: picking.pick,
    metered: picking.metered_bulb,
    won_at: play.attempt.won_at,
    speech: speech.words,
  }
}

fn fit(canvas: HTMLCanvasElement) {
  ratio = min(window.device_pixel_ratio, sharpest_ratio)
  width = (F64(canvas.client_width) * ratio).round().to_int_clamped()
  height = (F64(canvas.client_height) * ratio).round().to_int_clamped()
  if canvas.width == width and canvas.height == height { return }
  canvas.width = width
  canvas.height = height
  screen.resize(Frame { width: F64(width), height: F64(height) })
}
