import test_tabs { css, wait }
import ../helpers {
  drag, is_head_at, open_calm_page, open_title, pick_at, reload, status, toy_names,
  has_first_angles, win_the_twist,
}

with test_tabs

test "the Workshop begins with only a loose eel, has the toy box and no Swim, and is kept" {
  set_time_limit(120s)
  tab = open_calm_page()
  expect tab.is_visible("Swim")
  tab.click("Workshop")
  expect toy_names(tab).is_empty() and not tab.is_visible("Swim")
  tab.click("Add a spoon")
  tab.click("Add a marble")
  drag(tab, (683, 300), (750, 200))
  tab.click("Twist")
  tab.click("Workshop")
  expect toy_names(tab) == ["Marble 1", "Spoon 1"]
  reload(tab)
  wait(200ms)
  expect open_title(tab) == "Workshop" and is_head_at(tab, 750, 200)
  expect toy_names(tab) == ["Marble 1", "Spoon 1"]
  tab.click("Start over")
  expect toy_names(tab).is_empty()
}

test "Copy to Workshop replaces what was there, and Undo brings that back, even after Start over" {
  set_time_limit(120s)
  tab = open_calm_page()
  tab.click("Workshop")
  expect not tab.is_visible("Copy to Workshop")
  for _ in 0..3 { tab.click("Add a spoon") }
  tab.click("Hug")
  drag(tab, (520, 300), (600, 150))
  tab.click("Tickle")
  tab.click("Copy to Workshop")
  wait(200ms)
  expect open_title(tab) == "Workshop" and is_head_at(tab, 600, 150)
  expect toy_names(tab) == ["Lemon bulb", "Mint bulb", "Rose bulb"]
  if each("undone at once", "started over") == "started over" { tab.click("Start over") }
  tab.click("Undo")
  expect toy_names(tab) == ["Spoon 1", "Spoon 2", "Spoon 3"]
  expect status(tab) == "Sparking! 4 pulses left."
}

test "a won trick is copied as it lies, and nothing is won in the Workshop" {
  set_time_limit(120s)
  tab = open_calm_page()
  tab.click("Twist")
  win_the_twist(tab)
  tab.click("Copy to Workshop")
  wait(3s)
  expect not has_first_angles(tab, :twist) and not tab.is_visible("You did it!")
  expect tab.texts(css("[role=tab]:has(.star)")) == ["Twist"]
}

test "the maker can drag and turn what's tied in a copy, and the trick itself stays as it was" {
  set_time_limit(120s)
  tab = open_calm_page()
  tab.click("Marble dam")
  tab.click("Copy to Workshop")
  expect tab.is_enabled("Turn left")
  drag(tab, (480, 270), (800, 400))
  drag(tab, (688, 126), (700, 200))
  reload(tab)
  expect pick_at(tab, 800, 400) == "Rose bulb" and is_head_at(tab, 700, 200)
  tab.click("Marble dam")
  expect has_first_angles(tab, :dam) and is_head_at(tab, 688, 126)
}
