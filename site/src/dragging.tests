import test_tabs { BrowserTab, css, role, wait }
import ./helpers {
  bar_share, begin_the_dam, color_at, desktop, drag, frame_rate, glow_of, glows, hold, open_page,
  open_trick, phone, pixel, point_at, reload, status,
}

with test_tabs

// In Twist, this turns the Lemon bulb along the current, and goes on holding it.
fn level_lemon(tab: BrowserTab) { hold(tab, (480, 198), (540, 160)) }

fn level_lemon_by_finger(tab: BrowserTab) {
  (from, to) = (pixel(tab, 480, 198), pixel(tab, 540, 160))
  tab.finger_down(css("canvas"), from.0, from.1)
  tab.finger_move(css("canvas"), to.0, to.1)
}

fn is_dark(tab: BrowserTab) -> Bool {
  lamps = tab.texts(css(".lamp"))
  not lamps.is_empty() and lamps.all(lamp => lamp == "0%")
}

fn expect_in_every_frame(seconds: Int, holds: fn() -> Bool) {
  for _ in 0..seconds * frame_rate {
    expect holds()
    wait(1s / frame_rate)
  }

  expect holds()
}

test "a drag that's held still keeps the glow steady, and the spark ends after it" {
  set_time_limit(120s)
  hand = each("mouse", "finger", "interrupted finger")
  tab = open_trick("Twist", device: if hand == "mouse" { desktop } else { phone }, is_calm: true)
  tab.click("Tickle")
  wait(1s)
  if hand == "mouse" { level_lemon(tab) } else { level_lemon_by_finger(tab) }
  wait(1s)
  expect_in_every_frame(8, () => glows(tab, "Lemon", 82))
  expect status(tab) == "Sparking! 3 pulses left."
  match hand {
    "mouse" => tab.pointer_up()
    "finger" => tab.finger_up()
    else => tab.cancel_touch()
  }

  wait(100ms)
  expect glows(tab, "Lemon", 82)
  wait(1500ms)
  expect 30 < glow_of(tab, "Lemon") < 55
  wait(600ms)
  expect is_dark(tab) and status(tab) == "3 pulses left."
}

test "a drag that ends before the fade leaves the spark and the pulses as they were" {
  set_time_limit(120s)
  tab = open_trick("Twist", is_calm: true)
  tab.click("Tickle")
  wait(1s)
  level_lemon(tab)
  wait(2s)
  tab.pointer_up()
  wait(2s)
  expect glows(tab, "Lemon", 82)
  wait(600ms)
  expect 30 < glow_of(tab, "Lemon") < 55
  wait(600ms)
  expect is_dark(tab) and status(tab) == "4 pulses left."
}

test "a drag never starts a spark, before a tickle or after its spark" {
  set_time_limit(120s)
  is_tickled = each(false, true)
  tab = open_trick("Twist", is_calm: true)
  if is_tickled {
    tab.click("Tickle")
    wait(7s)
  }

  level_lemon(tab)
  expect_in_every_frame(10, () => is_dark(tab))
  expect status(tab) == if is_tickled { "4 pulses left." } else { "5 pulses left." }
}

test "Marble dam is won with the marble still in the hand, as the spark would have faded" {
  set_time_limit(120s)
  tab = open_trick("Marble dam", is_calm: true)
  begin_the_dam(tab)
  tab.click("Tickle")
  wait(1s)
  hold(tab, (560, 470), (560, 400))
  wait(3700ms)
  expect glows(tab, "Lemon", 100) and glows(tab, "Rose", 80)
  point_at(tab, 570, 85)
  wait(500ms)
  expect glows(tab, "Lemon", 0) and glows(tab, "Rose", 83)
  expect not tab.is_visible("You did it!")
  wait(800ms)
  expect tab.is_visible("You did it!")
}

test "a drag that begins during the fade brings back the full strength, even if it's a flick" {
  set_time_limit(120s)
  tab = open_trick("Twist", is_calm: true)
  tab.click("Tickle")
  wait(5600ms)
  level_lemon(tab)
  if each("held", "flicked") == "flicked" { tab.pointer_up() }
  wait(400ms)
  expect glows(tab, "Lemon", 82)
  wait(3s)
  expect glows(tab, "Lemon", 82) and status(tab) == "Sparking! 3 pulses left."
}

test "what isn't a drag lets the spark fade, and spends nothing" {
  set_time_limit(180s)
  doing = each("tied eel", "globe", "water", "press", "tremble", "tap", "keys", "swim")
  tab = open_trick(if doing == "swim" { "Free play" } else { "Twist" }, is_calm: true)
  tab.click("Tickle")
  wait(1s)
  match doing {
    "tied eel" => hold(tab, (683, 300), (800, 300))
    "globe" => hold(tab, (480, 160), (600, 100))
    "water" => hold(tab, (100, 100), (200, 100))
    "press" => hold(tab, (480, 198), (480, 198))
    "tremble" => hold(tab, (480, 198), (483, 199))
    "swim" => tab.click("Swim")
    else => {}
  }

  expect not is_dark(tab)
  for _ in 0..13 {
    if doing == "keys" { tab.press("q") }
    if doing == "tap" { drag(tab, (480, 198), (480, 198)) } else { wait(200ms) }
    wait(200ms)
  }

  expect is_dark(tab) and status(tab) == "4 pulses left."
}

test "moving a tied bulb is a drag in the Workshop, but in a try only a loose marble is" {
  set_time_limit(120s)
  (is_try, from, to, is_drag) = each(
    (false, (480, 270), (480, 300), true),
    (true, (480, 270), (480, 300), false),
    (true, (560, 470), (560, 400), true),
  )
  tab = open_trick("Marble dam", is_calm: true)
  tab.click("Copy to Workshop")
  if is_try { tab.click("Try it") }
  tab.click("Tickle")
  wait(1s)
  sun = glow_of(tab, "Rose")
  hold(tab, from, to)
  wait(1s)
  if not is_drag { expect glow_of(tab, "Rose") == sun }
  wait(4200ms)
  expect is_dark(tab) == not is_drag
  wait(3800ms)
  expect glow_of(tab, "Lemon") == if is_drag { 100 } else { 0 }
}

// Which points of three lines across the eel are covered by its body. A squirm can leave any one of
// them as it was.
fn body_of(tab: BrowserTab) -> List<Bool> {
  List.filled_by(18, i => color_at(tab, 440 + 40 * (i / 6), 275 + 10 * (i % 6)).a == 255)
}

test "without reduced motion, the eel doesn't squirm as it keeps the spark going" {
  set_time_limit(180s)
  tab = open_page()
  tab.click("Twist")
  tab.click("Just lights")
  wait(200ms)
  still = body_of(tab)
  tab.click("Tickle")
  wait(500ms)
  expect body_of(tab) != still
  wait(1500ms)
  level_lemon(tab)
  wait(1s)
  expect_in_every_frame(7, () => glows(tab, "Lemon", 82) and body_of(tab) == still)
}

test "bending the eel keeps a spark going and fills the bar, until the window is left" {
  set_time_limit(120s)
  tab = open_trick("Hug", is_calm: true)
  tab.click("Tickle")
  hold(tab, (520, 300), (600, 230))
  wait(5s)
  expect bar_share(tab) < 0.2 and status(tab) == "Sparking! 4 pulses left."
  wait(400ms)
  expect bar_share(tab) > 0.9 and status(tab) == "Sparking! 3 pulses left."
  tab.hide()
  tab.show()
  wait(7s)
  expect status(tab) == "3 pulses left."
}

test "an empty eel's last spark fades in the middle of a drag, and its nap starts no other" {
  set_time_limit(120s)
  tab = open_trick("Twist", is_calm: true)
  for _ in 0..4 { tab.click("Tickle") }
  reload(tab)
  tab.click("Tickle")
  level_lemon(tab)
  wait(5s)
  expect glows(tab, "Lemon", 82) and status(tab) == "Last spark! Then a nap."
  wait(1200ms)
  expect is_dark(tab) and status(tab) == "Empty. The eel must rest."
  wait(6s)
  expect is_dark(tab) and status(tab) == "5 pulses left."
}

// A browser that's killed gives no warning, so this looks with another tab.
test "a pulse that a drag spends is saved at once, even if another tab has saved since the tickle" {
  set_time_limit(120s)
  (before, after) = each((1s, 4500ms), (5500ms, 0s))
  tab = open_trick("Twist", is_calm: true)
  tab.click("Tickle")
  tab.store(:local, "eel-party-game", `{"trick":"hug","pulses":5}`)
  wait(before)
  level_lemon(tab)
  wait(after)
  expect status(open_page()) == "3 pulses left."
}

test "the help says that a drag keeps the lights on" {
  tab = open_page()
  tab.click("How it works")
  expect tab.has_text(
    role(:dialog),
    "while you’re dragging something, the eel spends another pulse",
  )
}
