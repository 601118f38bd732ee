import test_tabs { BoundingBox, BrowserTab, css, wait }
import ./helpers {
  begin_the_dam, copy_the_dam, dam_the_channel, expect_a_win, finger_down_at, finger_move_to, glows,
  go_to, has_marble_at, open_page, phone, picked, pixel, point_at, saved_tank, spot_of, toy_names,
  win_the_dam, win_the_lone_lemon,
}
import ./rules/plane { point }
import ./rules/tricks { Trick }

with test_tabs

const tank = css("canvas")

fn scroll_to_the_foot(tab: BrowserTab) {
  tab.scroll_by(css(".tickler"), 0.0, 2000.0)
  wait(200ms)
}

test "on a phone that's scrolled to the foot, a tap that slips by a pixel only picks a marble" {
  set_time_limit(120s)
  (width, height) = each((390, 800), (412, 915))
  tab = open_page(device: phone.sized(width, height), is_calm: true)
  copy_the_dam(tab)
  scroll_to_the_foot(tab)
  (before, spot) = (tab.bounding_box(tank), spot_of(tab, 640, 450))
  expect before.y < 0.0
  finger_down_at(tab, spot)
  wait(200ms)
  expect tab.bounding_box(tank) == before
  finger_move_to(tab, spot + point(1.0, 0.0))
  tab.finger_up()
  wait(200ms)
  expect tab.bounding_box(tank) == before and picked(tab) == "Marble 5"
  expect has_marble_at(saved_tank(tab, :workshop), 640, 450)
  tab.click("Undo")
  expect toy_names(tab) == ["Spoon 1"]
}

test "a win leaves the tank where it was, and the marble that's in the hand in its dam" {
  set_time_limit(120s)
  tab = open_page(is_calm: true)
  tab.resize(1135, 800)
  tab.click("Marble dam")
  begin_the_dam(tab)
  tab.click("Tickle")
  (before, (x, y)) = (tab.bounding_box(tank), pixel(tab, 570, 85))
  point_at(tab, 560, 470)
  tab.pointer_down()
  tab.point_at(tank, x, y)
  expect_a_win(tab)
  expect tab.bounding_box(tank) == before
  tab.point_at(tank, x + 1.0, y)
  wait(200ms)
  expect glows(tab, "Lemon", 0) and glows(tab, "Rose", 83)
}

// There's one for each way that the style sheet lays out the page.
fn open_each_window() -> BrowserTab {
  (width, height) =
    each((320, 740), (390, 800), (700, 900), (375, 553), (568, 320), (844, 390), (1135, 560))
  open_page(device: phone.sized(width, height), is_calm: true)
}

// Takes some steps, and looks at the tank both at once and a moment later.
fn expect_to_stay(tab: BrowserTab, steps: fn()) {
  before = tab.bounding_box(tank)
  steps()
  expect tab.bounding_box(tank) == before
  wait(200ms)
  expect tab.bounding_box(tank) == before
}

test "in any window, scrolled or not, nothing that's picked or moved in the tank moves the tank" {
  set_time_limit(300s)
  tab = open_each_window()
  tab.click("Copy to Workshop")

  // The refusal goes at the first move.
  tab.click("Try it")
  for is_scrolled in [false, true] {
    for key in List.filled(11, "n") + ["h", "up", "l", "n", "up"] {
      if is_scrolled { scroll_to_the_foot(tab) }
      expect_to_stay(tab, () => tab.press(key))
    }
  }
}

test "in any window that's scrolled to the foot, a win doesn't move the tank" {
  set_time_limit(300s)
  tab = open_each_window()
  tab.click("Marble dam")
  dam_the_channel(tab)
  scroll_to_the_foot(tab)
  expect_to_stay(tab, () => {
    tab.press("t")
    expect_a_win(tab)
  })
}

// A star or a lesson takes another line only at some widths, so these are close together.
fn places_by_width(tab: BrowserTab) -> List<(Int, BoundingBox)> {
  var places = List<(Int, BoundingBox)>()
  tab.focus("How it works")
  for width in 320..1400 by 20 {
    tab.resize(width, 800)
    places.push((width, tab.bounding_box(tank)))
  }

  tab.resize(1280, 800)
  places
}

test "at every width, the tank is in the same place after a win as before it" {
  set_time_limit(300s)
  (own, title) = ("W".repeat(20), each("Marble dam", "W".repeat(20)))
  tab = open_page(is_calm: true, own_tricks: [own])
  go_to(tab, title)
  before = places_by_width(tab)
  if title == own { win_the_lone_lemon(tab) } else { win_the_dam(tab) }
  for i, place in places_by_width(tab) { expect place == before[i] }
}

test "if the page is scrolled under a press, what's held still moves only as the hand does" {
  set_time_limit(120s)
  (before_scroll, after_scroll) = each((0.0, 1.0), (0.0, 30.0), (30.0, 31.0))
  tab = open_page(device: phone, is_calm: true)
  copy_the_dam(tab)
  (box, spot) = (tab.bounding_box(tank), spot_of(tab, 640, 450))
  finger_down_at(tab, spot)
  finger_move_to(tab, spot + point(0.0, before_scroll))
  tab.scroll_by(css(".tickler"), 0.0, 100.0)
  wait(200ms)
  expect tab.bounding_box(tank).y == box.y - 100.0
  finger_move_to(tab, spot + point(0.0, after_scroll))
  tab.finger_up()
  is_tap = after_scroll <= 7.0
  carried = if is_tap { 0.0 } else { after_scroll * 960.0 / box.height }
  expect has_marble_at(saved_tank(tab, :workshop), 640 + carried.round().to_int_clamped(), 450)
  expect tab.is_visible("Undo") == is_tap
}

test "a card that's above the tank has room for all its words, even on the narrowest phones" {
  set_time_limit(120s)
  tab = open_page(device: phone.sized(each(320, 369), 800), is_calm: true)
  for step in Trick.all.map(trick => trick.title) + ["Workshop", "Try it", "Marble dam", "win"] {
    if step == "win" { win_the_dam(tab) } else { tab.click(step) }
    (room, words) =
      (tab.bounding_box(css(".trick > div:first-child")), tab.bounding_box(css(".trick p")))
    expect words.y + words.height <= room.y + room.height
  }
}
