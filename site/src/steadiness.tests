import test_tabs { BrowserTab, becomes_true, css, wait }
import ./helpers {
  copy_the_dam, drag, glow_of, has_marble_at, open_calm_page, open_calm_phone_page, picked, pixel,
  point_at, saved_tank, toy_names, finger_down_at, finger_move_to, spot_of,
}
import ./rules/plane { point }

with test_tabs

const tank = css("canvas")

fn scroll_to_the_foot(tab: BrowserTab) {
  tab.scroll_by(css(".tickler"), 0.0, 2000.0)
  wait(200ms)
}

test "on a phone that's scrolled to the foot, a tap that slips by a pixel only picks a marble" {
  set_time_limit(120s)
  (width, height) = each((390, 800), (412, 915))
  tab = open_calm_phone_page(width, height)
  copy_the_dam(tab)
  scroll_to_the_foot(tab)
  (before, spot) = (tab.bounding_box(tank), spot_of(tab, 640, 450))
  expect before.y < 0.0
  finger_down_at(tab, spot)
  wait(200ms)
  expect tab.bounding_box(tank) == before
  finger_move_to(tab, spot + point(1.0, 0.0))
  tab.finger_up()
  wait(200ms)
  expect tab.bounding_box(tank) == before and picked(tab) == "Marble 5"
  expect has_marble_at(saved_tank(tab, :workshop), 640, 450)
  tab.click("Undo")
  expect toy_names(tab) == ["Spoon 1"]
}

test "a win leaves the tank where it was, and the marble that's in the hand in its dam" {
  set_time_limit(120s)
  tab = open_calm_page()
  tab.resize(1135, 800)
  tab.click("Marble dam")
  drag(tab, (640, 450), (570, 25))
  tab.click("Tickle")
  (before, (x, y)) = (tab.bounding_box(tank), pixel(tab, 570, 85))
  point_at(tab, 560, 470)
  tab.pointer_down()
  tab.point_at(tank, x, y)
  expect becomes_true(3s, () => tab.is_visible("You did it!"))
  expect tab.bounding_box(tank) == before
  tab.point_at(tank, x + 1.0, y)
  wait(200ms)
  expect glow_of(tab, "Lemon") <= 1 and (glow_of(tab, "Rose") - 83).abs() <= 1
}
