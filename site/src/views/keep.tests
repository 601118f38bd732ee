import test_tabs { css, role, wait }
import ../helpers {
  drag, glow_of, keep_as, make_the_lone_lemon, open_page, own_titles, pick_at, reload,
  selected_title, starred, status, win_a_try, win_the_dam, win_the_lone_lemon,
}

with test_tabs

test "a won try's start is kept as the last tab, which has a star only once it's won itself" {
  set_time_limit(120s)
  tab = open_page(is_calm: true)
  make_the_lone_lemon(tab)
  tab.click("Try it")
  for _ in 0..2 { tab.click("Tickle") }
  expect glow_of(tab, "Lemon") == 10 and not tab.is_visible("Keep it")
  for _ in 0..8 { tab.click("Turn left") }
  wait(1100ms)

  // If typing worked the keys, these letters would tickle, pick and turn.
  keep_as(tab, "  the hat  ")
  expect selected_title(tab) == "the hat"
    and own_titles(tab) == ["the hat"]
    and starred(tab).is_empty()
  expect glow_of(tab, "Lemon") == 10 and status(tab) == "Sparking! 3 pulses left."
  expect tab.has_text(css(".trick"), "1 bulb wants to shine.") and tab.is_focused("The tank")
  for _ in 0..8 { tab.click("Turn left") }
  wait(1100ms)
  expect starred(tab) == ["the hat"] and not tab.is_visible("Keep it")
  tab.click("Next: Free play")
  expect selected_title(tab) == "Free play"
}

test "an own trick keeps its ties and its tank, and later work in the Workshop never changes it" {
  set_time_limit(120s)
  tab = open_page(is_calm: true)
  tab.click("Marble dam")
  tab.click("Copy to Workshop")
  drag(tab, (320, 450), (100, 500))
  tab.click("Tied")
  tab.click("Try it")
  win_the_dam(tab)
  keep_as(tab, "Dam")
  expect not tab.is_visible("Add a bulb") and not tab.is_visible("Tie the eel")
  drag(tab, (100, 500), (200, 300))
  drag(tab, (640, 450), (800, 500))
  tab.click("Workshop")
  tab.click("Start over")
  tab.click("Dam")
  reload(tab)
  expect selected_title(tab) == "Dam"
  expect pick_at(tab, 100, 500) == "Marble 1" and pick_at(tab, 800, 500) == "Marble 5"
  tab.click("Start over")
  expect pick_at(tab, 100, 500) == "Marble 1" and pick_at(tab, 640, 450) == "Marble 5"
  tab.click("Undo")
  expect pick_at(tab, 560, 470) == "Marble 4" and pick_at(tab, 800, 500) == "Marble 5"
}

test "Next leads through the own tricks in order, and a won one starts afresh with its star" {
  set_time_limit(120s)
  tab = open_page(is_calm: true, own_tricks: ["Zoe", "Ann"])
  tab.click("Zoe")
  win_the_lone_lemon(tab)
  tab.click("Next: Ann")
  win_the_lone_lemon(tab)
  expect tab.is_visible("Next: Free play")
  reload(tab)
  tab.click("Tickle")
  expect starred(tab) == ["Zoe", "Ann"] and glow_of(tab, "Lemon") == 10
}

test "a refused name leaves the try won, and so does giving up" {
  set_time_limit(120s)
  tab = open_page(is_calm: true)
  make_the_lone_lemon(tab)
  win_a_try(tab)
  for (name, reason) in [
    ("twist", "already has"),
    ("WORKSHOP ", "already has"),
    ("free play", "already has"),
    ("twenty-one characters", "too long"),
  ] {
    keep_as(tab, name)
    expect tab.has_text(role(:dialog), reason)
  }

  tab.press("escape")
  expect tab.is_visible("You did it!") and own_titles(tab).is_empty()
  tab.click("Keep it")
  tab.press("enter")
  expect selected_title(tab) == "My trick 1"
}

test "an own trick that can't be read is left out, and the rest hold" {
  set_time_limit(120s)
  tab = open_page(is_calm: true, own_tricks: ["Ann", "Bo", "Cy", "Di"])
  tab.click("Bo")
  tab.store(:local, "eel-party-own-1", "\{oops")
  tab.store(
    :local,
    "eel-party-own-2",
    tab.stored(:local, "eel-party-own-2")?.replace("swivels", "loose"),
  )
  reload(tab)
  expect own_titles(tab) == ["Ann", "Di"] and selected_title(tab) == "Free play"
}

test "if the browser won't save, Keep it is refused, and the try stays won until it can" {
  set_time_limit(120s)
  tab = open_page(is_calm: true)
  make_the_lone_lemon(tab)
  tab.set_storage_full(true)
  win_a_try(tab)
  keep_as(tab, "Ann")
  expect tab.has_text(role(:dialog), "This browser can’t save")
  tab.click("Cancel")
  expect tab.is_visible("You did it!") and own_titles(tab).is_empty()
  tab.set_storage_full(false)
  keep_as(tab, "Ann")
  reload(tab)
  expect own_titles(tab) == ["Ann"]
}

test "a friend's keys and meter begin on a bulb that's there, if the maker took Lemon out" {
  set_time_limit(120s)
  tab = open_page(is_calm: true)
  tab.click("Twist")
  tab.click("Copy to Workshop")
  tab.click("Take it out")
  tab.click("Try it")
  expect tab.texts(css(".meter h2")) == ["Rose bulb"] and tab.is_enabled("Turn left")
}

test "a name that would read as another tab's is refused" {
  set_time_limit(120s)
  tab = open_page(is_calm: true)
  make_the_lone_lemon(tab)
  tab.click("Try it")
  drag(tab, (480, 198), (540, 160))
  tab.click("Tickle")
  wait(1200ms)
  for name in ["Free  play", "Twist\u{200b}"] {
    keep_as(tab, name)
    expect own_titles(tab).is_empty()
    expect tab.has_text(role(:dialog), "A tab already has that name. Try another.")
  }

  keep_as(tab, "Freeplay")
  expect own_titles(tab) == ["Freeplay"]
}

test "a trick that's already kept under such a name stays" {
  set_time_limit(120s)
  tab = open_page(is_calm: true, own_tricks: ["Free  play", "Ann", "Ann\u{200b}"])
  expect own_titles(tab).size == 3
}
