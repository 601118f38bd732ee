import test_tabs { BrowserTab, css, wait }
import ./helpers { finger_down_at, open_calm_phone_page, spot_of, status }
import ./rules/plane { Point, point }

with test_tabs

fn tap_at(tab: BrowserTab, spot: Point) {
  finger_down_at(tab, spot)
  tab.finger_up()
}

fn middle_of(tab: BrowserTab, button: Str) -> Point {
  box = tab.bounding_box(button)
  point(box.x + box.width / 2.0, box.y + box.height / 2.0)
}

// Scrolls the page until a button is this far down the window, or as near as it will go.
fn scroll_to(tab: BrowserTab, button: Str, y: F64) {
  tab.scroll_by(css(".tickler"), 0.0, middle_of(tab, button).y - y)
  wait(200ms)
}

fn double_tap(tab: BrowserTab, button: Str) {
  spot = middle_of(tab, button)
  tap_at(tab, spot)
  wait(200ms)
  tap_at(tab, spot)
}

test "a double tap on a button that scrolls the eel under the finger spends nothing" {
  set_time_limit(120s)
  tab = open_calm_phone_page(375, 553)
  tab.click("Twist")
  for (button, next) in [
    ("Copy to Workshop", "Try it"), ("Try it", "Back to Workshop"), ("Back to Workshop", "Try it"),
  ] {
    scroll_to(tab, button, 276.0)
    double_tap(tab, button)
    expect tab.is_visible(next) and status(tab) == "5 pulses left."
  }

  wait(1s)
  tap_at(tab, spot_of(tab, 480, 300))
  expect status(tab) == "Sparking! 4 pulses left."
}
