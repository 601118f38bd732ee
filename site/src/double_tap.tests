import test_tabs { BrowserTab, css, wait }
import ./helpers {
  desktop, finger_down_at, go_to, open_page, phone, spot_of, status, win_a_try, win_the_lone_lemon,
}
import ./rules/plane { Point, point }

with test_tabs

fn tap_at(tab: BrowserTab, spot: Point) {
  finger_down_at(tab, spot)
  tab.finger_up()
}

fn middle_of(tab: BrowserTab, button: Str) -> Point {
  box = tab.bounding_box(button)
  point(box.x + box.width / 2.0, box.y + box.height / 2.0)
}

// Scrolls the page until a button is this far down the window, or as near as it will go.
fn scroll_to(tab: BrowserTab, button: Str, y: F64) {
  tab.scroll_by(css(".tickler"), 0.0, middle_of(tab, button).y - y)
  wait(200ms)
}

fn double_tap(tab: BrowserTab, spot: Point) {
  tap_at(tab, spot)
  wait(200ms)
  tap_at(tab, spot)
}

test "a double tap on a button that scrolls the eel under the finger spends nothing" {
  set_time_limit(120s)
  tab = open_page(device: phone.sized(375, 553), is_calm: true)
  tab.click("Twist")
  for (button, next) in [
    ("Copy to Workshop", "Try it"), ("Try it", "Back to Workshop"), ("Back to Workshop", "Try it"),
  ] {
    scroll_to(tab, button, 276.0)
    double_tap(tab, middle_of(tab, button))
    expect tab.is_visible(next) and status(tab) == "5 pulses left."

    // Any sooner, the next tap would count as the third of the same run.
    wait(1s)
  }

  tap_at(tab, spot_of(tab, 480, 300))
  expect status(tab) == "Sparking! 4 pulses left."
}

// Each of these scrolls the page, or closes a dialog that lies over the tank.
const vanishing_buttons: List<Text> = [
  "Copy to Workshop", "Try it", "Back to Workshop", "Next: Bo", "Keep", "Got it", "Cancel",
  "Delete it",
]

// The tricks Ann and Bo are both the lone Lemon, whose eel lies across the middle of the tank.
fn bring_up(tab: BrowserTab, button: Str) {
  go_to(tab, "Ann")
  match button {
    "Try it" => tab.click("Workshop")
    "Back to Workshop" => for step in ["Workshop", "Try it"] { tab.click(step) }
    "Next: Bo" => win_the_lone_lemon(tab)
    "Keep" => {
      win_a_try(tab)
      tab.click("Keep it")
    }
    "Got it" => tab.click("How it works")
    "Cancel" | "Delete it" => tab.click("Delete")
    else => {}
  }
}

test "no double click on a button spends a pulse, whatever comes under the pointer" {
  set_time_limit(300s)

  // On a phone's side, Tickle is to the right of the tank, and scrolls with it.
  (width, height, across, y) =
    each((375, 553, 0.5, 276.0), (568, 320, 0.5, 175.0), (568, 320, 0.9, 220.0))
  tab = open_page(device: desktop.sized(width, height), is_calm: true, own_tricks: ["Ann", "Bo"])
  for button in vanishing_buttons {
    bring_up(tab, button)
    wait(200ms)
    if tab.count(css("dialog")) == 0 { scroll_to(tab, button, y) }
    (box, pulses) = (tab.bounding_box(button), tab.count(css(".pulses .stored")))
    tab.point_at(button, box.width * across, box.height / 2.0)
    for _ in 0..2 {
      tab.pointer_down()
      tab.pointer_up()
      wait(200ms)
    }

    expect not tab.is_visible(button) and tab.count(css(".pulses .stored")) == pulses > 0
  }
}

test "two quick taps on the eel or on Tickle are two tickles, even just after another button" {
  set_time_limit(120s)
  tab = open_page(device: phone, is_calm: true)
  tap_at(tab, middle_of(tab, "Twist"))
  double_tap(tab, each(spot_of(tab, 480, 300), middle_of(tab, "Tickle")))
  expect status(tab) == "Sparking! 3 pulses left."
}
