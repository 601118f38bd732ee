import test_tabs { BrowserTab, css, role, wait }
import ./helpers {
  Device, bar_share, desktop, drag, go_to, hold, is_head_at, make_the_lone_lemon, open_page, phone,
  pixel, point_at, status, titles, win_a_try, win_the_dam, win_the_lone_lemon,
}
import ./rules/tricks { Trick }

with test_tabs

test "each tickle spends one pulse, and an empty eel has to rest before the next" {
  set_time_limit(120s)
  tab = open_page()
  tab.click("Just lights")
  expect status(tab) == "5 pulses left."
  for left in ["4 pulses", "3 pulses", "2 pulses", "1 pulse"] {
    tab.click("Tickle")
    expect status(tab) == "Sparking! {left} left."
  }

  expect tab.count(css(".pulses .stored")) == 1
  tab.click("Tickle")
  expect status(tab) == "Last spark! Then a nap."

  // A sixth adds nothing, and the bar runs down evenly through all thirty seconds.
  tab.press("t")
  for seconds in 0..30 by 5 {
    expect status(tab) == "Last spark! Then a nap."
    expect bar_share(tab) <= 1.0 and bar_share(tab).is_near(1.0 - F64(seconds) / 30.0, 0.01)
    wait(5s)
  }

  wait(500ms)
  tab.press("enter")
  expect status(tab) == "Empty. The eel must rest." and tab.count(css(".pulses .stored")) == 0
  wait(4s)
  expect status(tab) == "Empty. The eel must rest."

  // Four and a half of the nap's five seconds have gone.
  expect bar_share(tab).is_near(0.9, 0.05)
  wait(1s)
  expect status(tab) == "5 pulses left." and tab.count(css(".pulses .stored")) == 5
}

test "a tap on the eel tickles it, but a drag only bends it" {
  set_time_limit(120s)
  tab = open_page()
  drag(tab, (660, 290), (500, 330))
  expect is_head_at(tab, 500, 330) and not is_head_at(tab, 660, 290)
  drag(tab, (900, 550), (900, 550))
  expect status(tab) == "5 pulses left."
  drag(tab, (500, 330), (502, 331))
  expect status(tab) == "Sparking! 4 pulses left."
}

test "even at one frame a second, a held eel has caught up with the hand in two" {
  set_time_limit(120s)
  tab = open_page()
  tab.set_frame_rate(1)
  hold(tab, (660, 290), (100, 100))
  wait(2s)
  expect is_head_at(tab, 100, 100)
}

test "a tap on a marble that lies beside the tail picks it, and spends nothing" {
  set_time_limit(120s)
  tab = open_page()
  drag(tab, (110, 370), (290, 362))
  tab.click("Lemon bulb")
  drag(tab, (290, 362), (290, 362))
  expect status(tab) == "5 pulses left." and tab.is_visible(role(:group, "Marble 1"))
}

test "a drag that comes back to where it began isn't a tap" {
  set_time_limit(120s)
  tab = open_page()
  hold(tab, (660, 290), (600, 330))
  point_at(tab, 660, 290)
  tab.pointer_up()
  expect status(tab) == "5 pulses left."
}

test "a second finger can't steal the eel, and an interrupted touch spends nothing" {
  set_time_limit(120s)
  tab = open_page()
  (head, bulb, away) = (pixel(tab, 660, 290), pixel(tab, 480, 190), pixel(tab, 560, 330))
  tab.finger_down(css("canvas"), head.0, head.1)
  tab.cancel_touch()
  expect status(tab) == "5 pulses left."

  tab.finger_down(css("canvas"), head.0, head.1)
  tab.finger_down(css("canvas"), bulb.0, bulb.1, finger: 2)
  tab.finger_move(css("canvas"), 20.0, 20.0, finger: 2)
  tab.finger_up(finger: 2)
  tab.finger_move(css("canvas"), away.0, away.1)
  wait(300ms)
  expect is_head_at(tab, 560, 330)
}

test "a right click on the eel spends nothing, and leaving the window lets go of it" {
  set_time_limit(120s)
  tab = open_page()
  point_at(tab, 660, 290)
  tab.right_click(css("canvas"))
  expect status(tab) == "5 pulses left."

  // An eel that was still held couldn't swim.
  tab.click("Swim")
  point_at(tab, 660, 290)
  tab.pointer_down()
  wait(500ms)
  expect is_head_at(tab, 660, 290)
  tab.hide()
  tab.show()
  wait(1s)
  expect not is_head_at(tab, 660, 290)
  tab.pointer_up()
  expect status(tab) == "5 pulses left."
}

test "a spark waits while the tab is hidden, so no pulse is lost unseen" {
  set_time_limit(120s)
  tab = open_page()
  tab.click("Tickle")
  wait(200ms)
  tab.hide()
  wait(10s)
  tab.show()
  wait(300ms)
  expect status(tab) == "Sparking! 4 pulses left."
}

test "the eel swims off when it's told to" {
  set_time_limit(120s)
  tab = open_page()
  wait(1s)
  expect is_head_at(tab, 660, 290)
  tab.click("Swim")
  wait(1s)
  expect not is_head_at(tab, 660, 290)
}

test "the eel asks for a tickle, and says why when it can't oblige" {
  set_time_limit(120s)
  tab = open_page()
  expect tab.has_text(css(".speech"), "Tickle me!")
  tab.click("Twist")
  drag(tab, (683, 300), (800, 300))
  expect tab.has_text(css(".speech"), "I’m tied up!")
  drag(tab, (480, 160), (600, 100))
  expect tab.has_text(css(".speech"), "Turn it by a whisker!")
  tab.click("Hug")
  drag(tab, (760, 300), (600, 100))
  expect tab.has_text(css(".speech"), "That bulb is tied down!")
  for _ in 0..6 { tab.press("t") }
  expect tab.has_text(css(".speech"), "I need a rest!")
  wait(2s)
  expect not tab.has_text(css(".stage"), "I need a rest!")
}

test "the sound stays off after a reload" {
  set_time_limit(120s)
  tab = open_page()
  tab.click("Turn the sound off")
  tab.reload()
  tab.click("Turn the sound on")
  expect tab.is_visible("Turn the sound off")
}

test "on a phone the tank stands upright, and the pointer and the arrows still go the right way" {
  set_time_limit(120s)
  tab = open_page(device: phone)
  (tank, button) = (tab.bounding_box(css("canvas")), tab.bounding_box("Tickle"))
  expect tank.height > tank.width and not tab.overflows_horizontally(css("html"))
  expect button.y + button.height < 800.0 and not button.overlaps(tank)
  drag(tab, (660, 290), (500, 330))
  expect is_head_at(tab, 500, 330)

  // Down the screen is along the tank.
  tab.press("h")
  for _ in 0..8 { tab.press("down") }
  wait(200ms)
  expect is_head_at(tab, 580, 330)
}

// The whole tank shows beside the pulses and Tickle.
fn expect_to_fit(tab: BrowserTab, width: Int, height: Int) {
  (tank, bar) = (tab.bounding_box(css("canvas")), tab.bounding_box(css(".tickler")))
  (pulses, button) = (tab.bounding_box(css(".pulses")), tab.bounding_box("Tickle"))
  for box in [tab.bounding_box(css("h1")), tank, pulses, button] {
    expect box.x >= 0.0 and box.x + box.width <= F64(width)
    expect box.y >= 0.0 and box.y + box.height <= F64(height)
  }

  expect not tank.overlaps(bar) and not pulses.overlaps(button)
  expect not tab.overflows_horizontally(css("html, .tickler"))
}

test "on a small phone the whole tank, the pulses and Tickle show together, in every trick" {
  set_time_limit(120s)
  (width, height) = each((568, 320), (320, 568), (375, 553))
  tab = open_page(device: phone)
  tab.resize(width, height)
  for trick in Trick.all {
    tab.click(trick.title)
    expect_to_fit(tab, width, height)

    // It's still big enough to play in.
    tank = tab.bounding_box(css("canvas"))
    expect max(tank.width, tank.height) > 350.0
  }

  // The bar's words change as the eel empties.
  for _ in 0..5 {
    tab.click("Tickle")
    expect_to_fit(tab, width, height)
  }

  tab.reload()
  expect status(tab) == "Empty. The eel must rest."
  expect_to_fit(tab, width, height)
}

// The sizes include those on each side of the style sheet's limits. This trick's card is the
// longest.
test "they show together in every window from a small phone's up, before a win and after" {
  set_time_limit(300s)
  is_won = each(false, true)

  // A touch screen has larger buttons.
  tab = open_page(device: each(desktop, phone))
  tab.click("Marble dam")
  if is_won { win_the_dam(tab) }
  for width in [320, 369, 375, 430, 568, 608, 609, 667, 673, 768, 900, 992, 993, 1280, 1920] {
    for height in [320, 375, 430, 512, 513, 568, 640, 720, 721, 800, 1000] {
      if max(width, height) < 568 { continue }
      tab.resize(width, height)
      expect_to_fit(tab, width, height)
    }
  }
}

test "on a small phone, going on to the next trick brings the whole tank back into sight" {
  set_time_limit(120s)
  (width, height) = each((568, 320), (320, 568))
  tab = open_page()
  tab.click("Marble dam")
  win_the_dam(tab)
  tab.resize(width, height)
  tab.click("Next: Finale")
  expect_to_fit(tab, width, height)
}

// No letter is wider than W.
fn open_with_eight_long_names() -> BrowserTab {
  device = Device { ..desktop, has_touch: each(false, true) }
  open_page(
    device: device,
    is_calm: true,
    own_tricks: List.filled_by(8, i => "{"W".repeat(19)}{i}"),
  )
}

test "with eight long names every tab can be reached, and the Workshop, a try and an own trick fit" {
  set_time_limit(300s)
  (width, height) = each((1280, 800), (320, 568), (375, 553), (568, 320))
  tab = open_with_eight_long_names()
  tab.set_frame_rate(4)
  tab.resize(width, height)
  expect titles(tab).size == 16
  for title in titles(tab) {
    go_to(tab, title)
    (row, open) = (
      tab.bounding_box(css("[role=tablist]")),
      tab.bounding_box(css("[role=tab][aria-selected=true]")),
    )
    expect row.y - 1.0 <= open.y and open.y + open.height <= row.y + row.height + 1.0
    expect row.x - 1.0 <= open.x and open.x + open.width <= row.x + row.width + 1.0
    expect_to_fit(tab, width, height)
  }

  make_the_lone_lemon(tab)
  for step in ["Try it", "Back to Workshop", "Try it"] {
    tab.click(step)
    expect_to_fit(tab, width, height)
  }

  go_to(tab, titles(tab)[8])
  win_the_lone_lemon(tab)
  expect not tab.overflows_horizontally(css("html, .trick"))
  tab.click(css(".trick button"))
  expect_to_fit(tab, width, height)
}

test "with eight long names, the Workshop, a try and an own trick fit in every window" {
  set_time_limit(300s)
  room = each("Workshop", "try", "own")
  tab = open_with_eight_long_names()
  tab.click("Finale")
  tab.click("Copy to Workshop")
  if room == "try" { tab.click("Try it") }
  if room == "own" { go_to(tab, titles(tab)[8]) }
  for width in [320, 369, 568, 609, 673, 992, 993, 1280, 1920] {
    for height in [320, 513, 568, 720, 721, 800] {
      if max(width, height) < 568 { continue }
      tab.resize(width, height)
      expect_to_fit(tab, width, height)
    }
  }
}

test "nothing that's pressed at random breaks the page" {
  set_time_limit(300s)
  tab = open_page()
  if each("in free play", "in a won try") == "in a won try" {
    make_the_lone_lemon(tab)
    win_a_try(tab)
  }

  tab.set_frame_rate(2)
  tab.run_random_steps(60)
  expect tab.is_visible("The tank")
}
