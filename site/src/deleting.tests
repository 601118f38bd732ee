import test_tabs { BrowserTab, role }
import ./helpers {
  go_to, keep_as, make_the_lone_lemon, open_page, own_titles, reload, selected_title, starred,
  status, win_a_try, win_the_lone_lemon,
}

with test_tabs

fn delete(tab: BrowserTab, title: Str) {
  go_to(tab, title)
  tab.click("Delete")
  tab.click("Delete it")
}

// The keys of own tricks and of their tanks.
fn own_keys(tab: BrowserTab) -> List<Text> {
  tab.stored_keys(:local).filter(key => key.contains("own-"))
}

test "Delete asks first, removes the trick with its star and tank, and opens the Workshop" {
  set_time_limit(120s)
  tab = open_page(is_calm: true, own_tricks: ["Ann", "Bo"])
  tab.click("Twist")
  expect not tab.is_visible("Delete")
  tab.click("Ann")
  win_the_lone_lemon(tab)
  tab.click("Delete")
  tab.click("Cancel")
  expect selected_title(tab) == "Ann" and starred(tab) == ["Ann"] and tab.is_visible("You did it!")
  delete(tab, "Ann")
  expect selected_title(tab) == "Workshop" and own_titles(tab) == ["Bo"]
  expect status(tab) == "Sparking! 4 pulses left."
  reload(tab)
  expect own_keys(tab) == ["eel-party-own-1"]
  expect tab.stored(:local, "eel-party-tricks") == `{"done":[]}`
}

test "there's room for eight, and a deleted trick's name comes back last, with no star" {
  set_time_limit(300s)
  tab = open_page(is_calm: true)
  tab.set_frame_rate(4)
  tab.click("Just lights")
  make_the_lone_lemon(tab)
  for _ in 0..8 {
    win_a_try(tab)
    keep_as(tab, "")
  }

  expect own_titles(tab) == List.filled_by(8, i => "My trick {i + 1}")
  tab.click("My trick 2")
  win_the_lone_lemon(tab)
  expect starred(tab) == ["My trick 2"]
  win_a_try(tab)
  tab.click("Keep it")
  expect tab.has_text(role(:dialog), "room for only 8")
  tab.click("OK")
  expect tab.is_visible("You did it!") and own_titles(tab).size == 8
  delete(tab, "My trick 2")
  win_a_try(tab)
  for name in ["twist", "MY TRICK 1"] {
    keep_as(tab, name)
    expect tab.has_text(role(:dialog), "already has that name")
  }

  keep_as(tab, "")
  reload(tab)
  expect own_titles(tab) == [1, 3, 4, 5, 6, 7, 8, 2].map(number => "My trick {number}")
  expect selected_title(tab) == "My trick 2" and starred(tab).is_empty()
}

test "no browser tab loses a trick that another kept, or revives one that it deleted" {
  set_time_limit(300s)
  (first, second) = (open_page(is_calm: true), open_page(is_calm: true))
  for (tab, name) in [(first, "Ann"), (second, "Bo")] {
    tab.set_frame_rate(4)
    make_the_lone_lemon(tab)
    win_a_try(tab)
    keep_as(tab, name)
  }

  for tab in [first, second] {
    reload(tab)
    tab.set_frame_rate(4)
    expect own_titles(tab) == ["Ann", "Bo"]
  }

  delete(first, "Ann")
  left = own_keys(first)

  // The second still shows Ann, and even wins it.
  second.click("Ann")
  win_the_lone_lemon(second)
  expect own_keys(second) == left and starred(second).is_empty()
  win_a_try(second)
  keep_as(second, "Cy")
  for tab in [first, second] {
    reload(tab)
    expect own_titles(tab) == ["Bo", "Cy"]
  }
}

test "of two browser tabs that are both asking for a name, only one gets it, or the last place" {
  set_time_limit(300s)
  (kept, name, reason) = each((1, "ANN", "already has that name"), (7, "Bo", "room for only 8"))
  first = open_page(is_calm: true, own_tricks: List.filled_by(kept, i => "Old {i}"))
  make_the_lone_lemon(first)
  second = open_page(is_calm: true)
  for tab in [first, second] {
    tab.set_frame_rate(4)
    win_a_try(tab)
    tab.click("Keep it")
  }

  keep_as(first, "Ann")
  keep_as(second, name)
  expect second.has_text(role(:dialog), reason)
  reload(second)
  expect own_titles(second)[kept..] == ["Ann"]
}

test "playing a try doesn't save over the Workshop that another browser tab has changed" {
  set_time_limit(120s)
  tab = open_page(is_calm: true)
  make_the_lone_lemon(tab)
  tab.store(:local, "eel-party-tank-workshop", "another tab's")
  win_a_try(tab)
  tab.click("Start over")
  tab.click("Back to Workshop")
  expect tab.stored(:local, "eel-party-tank-workshop") == "another tab's"
}
