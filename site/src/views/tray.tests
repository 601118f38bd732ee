import test_tabs { css, wait }
import ../helpers { drag, glow_of, is_head_at, open_page, point_at, status }

with test_tabs

test "bulbs can be added until the box is empty, and one that's taken out goes back in it" {
  set_time_limit(120s)
  tab = open_page()
  for _ in 0..4 { tab.click("Add a bulb") }
  expect tab.count(css(".lamp")) == 12 and tab.is_disabled("Add a bulb")
  expect tab.texts(css(".meter h2")) == ["Iris bulb"]
  tab.click("Mint bulb")
  tab.click("Take it out")
  expect tab.count(css(".lamp")) == 11 and tab.is_disabled("Take it out")
  tab.click("Add a bulb")
  expect tab.texts(css(".meter h2")) == ["Mint bulb"]
}

test "a tank with no bulbs says so, and can still be tickled" {
  set_time_limit(120s)
  tab = open_page()
  for color in ["Lemon", "Rose", "Mint", "Peach", "Grape", "Sky", "Cherry", "Lime"] {
    tab.click("{color} bulb")
    tab.click("Take it out")
  }

  tab.click("Tickle")
  wait(200ms)
  expect tab.is_visible("There are no bulbs in the tank. Drop one in!")
}

test "the turn buttons swing a bulb across the current, and back" {
  set_time_limit(120s)
  tab = open_page()
  tab.click("Peach bulb")
  tab.click("Tickle")
  along = glow_of(tab, "Peach")
  for _ in 0..10 { tab.click("Turn right") }
  expect along > 80 and glow_of(tab, "Peach") < 30
  for _ in 0..10 { tab.click("Turn left") }
  expect glow_of(tab, "Peach") > 80
}

test "a spoon that's slid under both whiskers puts a bulb out" {
  set_time_limit(120s)
  tab = open_page()
  drag(tab, (620, 460), (420, 440))
  for _ in 0..2 { tab.click("Turn right") }
  tab.click("Tickle")
  expect glow_of(tab, "Peach") < 15
  expect tab.texts(css(".meter h2")) == ["Lemon bulb"]
}

test "a spoon dims a bulb as it's slid under it during a spark, until it's taken out" {
  set_time_limit(120s)
  tab = open_page()
  drag(tab, (620, 460), (820, 520))
  for _ in 0..2 { tab.click("Turn right") }
  tab.click("Tickle")
  expect glow_of(tab, "Peach") > 60
  point_at(tab, 820, 520)
  tab.pointer_down()
  point_at(tab, 420, 440)
  wait(200ms)
  expect glow_of(tab, "Peach") < 15
  tab.pointer_up()
  tab.click("Take it out")
  expect glow_of(tab, "Peach") > 60
}

test "starting over puts everything back, but doesn't refill the eel" {
  set_time_limit(120s)
  tab = open_page()
  tab.click("Add a bulb")
  drag(tab, (660, 290), (500, 330))
  tab.click("Swim")
  for _ in 0..5 { tab.click("Tickle") }
  tab.click("Start over")
  wait(200ms)
  expect tab.count(css(".lamp")) == 8 and is_head_at(tab, 660, 290) and not tab.is_checked("Swim")
  expect status(tab) == "Last spark! Then a nap."
}
