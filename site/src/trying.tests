import test_tabs { BrowserTab, css, wait }
import ./helpers {
  begin_the_dam, drag, finish_the_dam, glow_of, glows, make_the_lone_lemon, open_page, pick_at,
  reload, selected_title, starred, status, toy_names, win_the_lone_lemon,
}

with test_tabs

fn is_refused(tab: BrowserTab, reason: Str) -> Bool {
  tab.click("Try it")
  not tab.is_visible("Back to Workshop") and tab.has_text(css(".trick"), reason)
}

test "Try it is refused while no bulb has a wish" {
  set_time_limit(120s)
  tab = open_page(is_calm: true)
  tab.click("Workshop")
  tab.click("Add a bulb")
  expect is_refused(tab, "No bulb has a wish")
  tab.click("Moon")
  expect not tab.has_text(css(".trick"), "No bulb has a wish")
  tab.click("Float")
  expect is_refused(tab, "No bulb has a wish") and status(tab) == "5 pulses left."
}

test "Try it is refused if a tickle would already grant every wish, and costs nothing" {
  set_time_limit(120s)
  tab = open_page(is_calm: true)
  make_the_lone_lemon(tab)
  for _ in 0..8 { tab.click("Turn left") }
  expect is_refused(tab, "already grant every wish")
  expect glow_of(tab, "Lemon") == 0 and status(tab) == "5 pulses left."
  tab.click("Tickle")
  expect glows(tab, "Lemon", 79)
  wait(3s)
  expect not tab.is_visible("You did it!")
  for _ in 0..7 { tab.click("Turn right") }
  expect glows(tab, "Lemon", 4)
  tab.click("Moon")
  expect is_refused(tab, "already grant every wish")
  tab.click("Sun")
  tab.click("Try it")
  expect tab.is_visible("Back to Workshop")
    and tab.has_text(css(".trick"), "1 bulb wants to shine.")
  expect selected_title(tab) == "Workshop" and status(tab) == "Sparking! 4 pulses left."
}

test "a try holds its ties, and however it ends, the Workshop is as it was before it" {
  set_time_limit(120s)
  tab = open_page(is_calm: true)
  tab.click("Marble dam")
  tab.click("Copy to Workshop")
  begin_the_dam(tab)
  tab.click("Tied")
  tab.click("Try it")
  expect status(tab) == "5 pulses left." and tab.texts(css(".lamp")) == ["0%", "0%"]
  expect not tab.is_visible("Add a bulb") and not tab.is_visible("Take it out")
  drag(tab, (570, 25), (800, 300))
  for _ in 0..8 { tab.press("right") }
  expect tab.texts(css(".speech")) == ["That marble is tied down!"] and not tab.is_visible("Tied")
  for _ in 0..2 { tab.click("Tickle") }
  expect glows(tab, "Lemon", 100) and glows(tab, "Rose", 79)
  finish_the_dam(tab)
  expect glows(tab, "Lemon", 0) and glows(tab, "Rose", 83)
  wait(1200ms)
  expect tab.is_visible("You did it!")
  match each("reload", "back", "another tab") {
    "reload" => reload(tab)
    "back" => tab.click("Back to Workshop")
    else => for title in ["Hug", "Workshop"] { tab.click(title) }
  }

  expect tab.is_visible("Try it")
    and not tab.is_visible("Keep it")
    and tab.count(css("[role=tab]")) == 8
  expect pick_at(tab, 570, 25) == "Marble 5" and tab.attribute("Tied", "aria-pressed") == "true"
  expect pick_at(tab, 560, 470) == "Marble 4" and tab.attribute("Loose", "aria-pressed") == "true"
  tab.click("Marble dam")
  expect starred(tab).is_empty()
  expect pick_at(tab, 640, 450) == "Marble 5" and pick_at(tab, 560, 470) == "Marble 4"
}

test "Start over returns to the try's start, and Undo never crosses between a try and the Workshop" {
  set_time_limit(120s)
  tab = open_page(is_calm: true)
  tab.click("Hug")
  tab.click("Copy to Workshop")
  tab.click("Try it")
  expect not tab.is_visible("Undo")
  make_the_lone_lemon(tab)
  tab.click("Try it")
  win_the_lone_lemon(tab)

  // The Workshop's tab is the open one, so a stray press on it loses nothing.
  tab.click("Workshop")
  expect tab.is_visible("You did it!")
  tab.click("Start over")
  expect glows(tab, "Lemon", 10) and not tab.is_visible("You did it!")
  tab.click("Undo")
  expect glows(tab, "Lemon", 79) and tab.is_visible("You did it!")
  tab.click("Start over")
  tab.click("Back to Workshop")
  expect not tab.is_visible("Undo") and toy_names(tab) == ["Lemon bulb"]
}
