import test_tabs { css, wait }
import ../helpers { drag, is_head_at, open_calm_page, open_title, pick_at, reload, toy_names }

with test_tabs

test "the Workshop begins with only a loose eel, has the toy box and no Swim, and is kept" {
  set_time_limit(120s)
  tab = open_calm_page()
  expect tab.is_visible("Swim")
  tab.click("Workshop")
  expect toy_names(tab).is_empty() and not tab.is_visible("Swim")
  tab.click("Add a spoon")
  tab.click("Add a marble")
  drag(tab, (683, 300), (750, 200))
  tab.click("Twist")
  tab.click("Workshop")
  expect toy_names(tab) == ["Marble 1", "Spoon 1"]
  reload(tab)
  wait(200ms)
  expect open_title(tab) == "Workshop" and is_head_at(tab, 750, 200)
  expect toy_names(tab) == ["Marble 1", "Spoon 1"]
  tab.click("Start over")
  expect toy_names(tab).is_empty()
}
