import test_tabs { BrowserTab, TestColor, css, wait }
import ../helpers {
  color_at, drag, has_first_angles, is_head_at, open_page, pick_at, reload, selected_title, starred,
  status, toy_names, win_the_twist,
}
import ../rules/room { Room }
import ../rules/tricks { Trick }

with test_tabs

test "the Workshop begins with only a loose eel, has the toy box and no Swim, and is kept" {
  set_time_limit(120s)
  tab = open_page(is_calm: true)
  expect tab.is_visible("Swim")
  tab.click("Workshop")
  expect toy_names(tab).is_empty() and not tab.is_visible("Swim")
  tab.click("Add a spoon")
  tab.click("Add a marble")
  drag(tab, (683, 300), (750, 200))
  tab.click("Twist")
  tab.click("Workshop")
  expect toy_names(tab) == ["Marble 1", "Spoon 1"]
  reload(tab)
  wait(200ms)
  expect selected_title(tab) == "Workshop" and is_head_at(tab, 750, 200)
  expect toy_names(tab) == ["Marble 1", "Spoon 1"]
  tab.click("Start over")
  expect toy_names(tab).is_empty()
}

test "Copy to Workshop replaces what was there, and Undo brings that back, even after Start over" {
  set_time_limit(120s)
  tab = open_page(is_calm: true)
  tab.click("Workshop")
  expect not tab.is_visible("Copy to Workshop")
  for _ in 0..3 { tab.click("Add a spoon") }
  tab.click("Hug")
  drag(tab, (520, 300), (600, 150))
  tab.click("Tickle")
  tab.click("Copy to Workshop")
  wait(200ms)
  expect selected_title(tab) == "Workshop" and is_head_at(tab, 600, 150)
  expect toy_names(tab) == ["Lemon bulb", "Mint bulb", "Rose bulb"]
  if each("undone at once", "started over") == "started over" { tab.click("Start over") }
  tab.click("Undo")
  expect toy_names(tab) == ["Spoon 1", "Spoon 2", "Spoon 3"]
  expect status(tab) == "Sparking! 4 pulses left."
}

test "a won trick is copied as it lies, and nothing is won in the Workshop" {
  set_time_limit(120s)
  tab = open_page(is_calm: true)
  tab.click("Twist")
  win_the_twist(tab)
  tab.click("Copy to Workshop")
  wait(3s)
  expect not has_first_angles(tab, :twist) and not tab.is_visible("You did it!")
  expect starred(tab) == ["Twist"]
}

test "the maker can drag and turn what's tied in a copy, and the trick itself stays as it was" {
  set_time_limit(120s)
  tab = open_page(is_calm: true)
  tab.click("Marble dam")
  tab.click("Copy to Workshop")
  expect tab.is_enabled("Turn left")
  drag(tab, (480, 270), (800, 400))
  drag(tab, (688, 126), (700, 200))
  reload(tab)
  expect pick_at(tab, 800, 400) == "Rose bulb" and is_head_at(tab, 700, 200)
  tab.click("Marble dam")
  expect has_first_angles(tab, :dam) and is_head_at(tab, 688, 126)
}

fn pressed(tab: BrowserTab) -> List<Text> { tab.texts(css(".workbench [aria-pressed=true]")) }

test "a wish ties a floating bulb, which can still be dragged, and floating removes its wish" {
  set_time_limit(120s)
  tab = open_page(is_calm: true)
  tab.click("Workshop")
  tab.click("Add a bulb")
  expect pressed(tab) == ["Float", "No wish"]
  tab.click("Moon")
  expect pressed(tab) == ["Tied", "Moon"]
  var first = Room.workshop.layout()
  _ = first.add(:bulb)
  center = first.toys[0].center
  drag(tab, (center.x.to_int_clamped(), center.y.to_int_clamped()), (800, 100))
  wait(3s)
  for x in [762, 838] {
    expect color_at(tab, x, 100) == TestColor { r: 255, g: 217, b: 160, a: 255 }
  }

  tab.click("Swivel")
  tab.click("Sun")
  reload(tab)
  expect pressed(tab) == ["Swivel", "Sun"]
  tab.click("Float")
  expect pressed(tab) == ["Float", "No wish"] and status(tab) == "5 pulses left."
}

fn has_bow_at(tab: BrowserTab, x: Int, y: Int) -> Bool {
  wait(200ms)
  color_at(tab, x, y) == TestColor { r: 255, g: 111, b: 181, a: 255 }
}

test "a spoon or a marble can be tied or loose, and its tie shows" {
  set_time_limit(120s)
  (x, y) = each((620, 460), (110, 370))
  tab = open_page(is_calm: true)
  tab.click("Copy to Workshop")
  _ = pick_at(tab, x, y)
  expect tab.texts(css(".workbench button")) == ["Loose", "Tied"] and not has_bow_at(tab, x, y)
  tab.click("Tied")
  expect has_bow_at(tab, x, y)
  tab.click("Loose")
  expect not has_bow_at(tab, x, y)
}

test "changing a wish or a tie ends Undo's offer, but pressing what's already set doesn't" {
  set_time_limit(120s)
  tab = open_page(is_calm: true)
  for change in ["Moon", "No wish", "Swivel", "Float", "Tie the eel"] {
    tab.click("Hug")
    tab.click("Copy to Workshop")
    for same in ["Sun", "Tied"] { tab.click(same) }
    expect tab.is_visible("Undo")
    tab.click(change)
    expect not tab.is_visible("Undo")
  }

  reload(tab)
  bow = Trick.hug.layout().eel.joints[6]
  (x, y) = (bow.x.to_int_clamped(), bow.y.to_int_clamped())
  expect tab.is_checked("Tie the eel") and has_bow_at(tab, x, y)
  tab.click("Hug")
  expect not has_bow_at(tab, x, y) and not tab.is_visible("Tie the eel")
}
