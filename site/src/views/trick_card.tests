import test_tabs { css, wait }
import ../helpers {
  color_at, dam_the_channel, drag, glow_of, go_to, has_first_angles, is_head_at, open_page,
  open_trick, pick_at, starred, status, win_the_twist,
}

with test_tabs

test "the score counts the bulbs whose wishes are granted, and their badges turn green" {
  set_time_limit(120s)
  tab = open_trick("Marble dam")
  expect tab.texts(css(".wishes li")) == ["60% or more", "10% or less"]
  expect tab.is_visible("0 of 2 happy")
  tab.click("Tickle")
  wait(1500ms)
  expect glow_of(tab, "Lemon") > 10 and glow_of(tab, "Rose") >= 60
  expect tab.is_visible("1 of 2 happy")
  expect color_at(tab, 500, 239).g > 200 and color_at(tab, 500, 27).g < 100
}

test "a trick that's won explains itself, leads to the next and is remembered" {
  set_time_limit(120s)
  tab = open_trick("Marble dam")
  dam_the_channel(tab)
  wait(1500ms)
  expect not tab.is_visible("You did it!") and tab.count(css(".star")) == 0
  tab.click("Tickle")
  wait(2500ms)
  expect tab.is_visible("You did it!") and tab.has_text(css(".trick"), "can’t get through glass")
  tab.click("Next: Finale")
  expect tab.texts(css(".trick h2")) == ["Finale"] and tab.is_focused("Tickle")
  tab.reload()
  expect starred(tab) == ["Marble dam"]
}

test "a trick isn't won until its wishes have held for a second" {
  set_time_limit(120s)
  tab = open_trick("Marble dam")
  tab.click("Tickle")
  wait(1500ms)
  dam_the_channel(tab)
  wait(500ms)
  expect tab.is_visible("2 of 2 happy") and tab.count(css(".star")) == 0
  wait(500ms)
  expect tab.is_visible("You did it!") and tab.count(css(".star")) == 1
}

test "a trick can be started over and won again" {
  set_time_limit(120s)
  tab = open_trick("Marble dam")
  for _ in 0..2 {
    dam_the_channel(tab)
    tab.click("Tickle")
    wait(2200ms)
    expect tab.is_visible("You did it!")
    tab.click("Start over")
    wait(200ms)
    expect tab.is_visible("1 of 2 happy")
  }

  expect tab.stored(:local, "eel-party-tricks") == `{"done":["dam"]}`
}

test "a trick's toys can't be added to, taken out or untied" {
  set_time_limit(120s)
  tab = open_page()
  expect tab.is_visible("Add a bulb") and tab.is_visible("Take it out")
  tab.click("Swim")
  tab.click("Marble dam")
  expect not tab.is_visible("Add a bulb") and not tab.is_visible("Take it out")
  expect tab.is_disabled("Turn left")
  drag(tab, (688, 126), (800, 300))
  expect is_head_at(tab, 688, 126)
}

test "free play is as it was left after a trick, and the eel is no fuller" {
  set_time_limit(120s)
  tab = open_page()
  tab.click("Add a bulb")
  drag(tab, (660, 290), (500, 330))
  tab.click("Tickle")
  tab.click("Twist")
  expect tab.count(css(".lamp")) == 3
  tab.click("Hug")
  tab.click("Free play")
  wait(1500ms)
  expect tab.count(css(".lamp")) == 9 and is_head_at(tab, 500, 330)
  expect status(tab) == "Sparking! 4 pulses left."
}

test "each unfinished trick is as it was left, and Start over resets only the open one" {
  set_time_limit(120s)
  tab = open_trick("Spoon bridge")
  drag(tab, (150, 545), (400, 180))
  tab.click("Hug")
  drag(tab, (520, 300), (600, 150))
  tab.click("Twist")
  tab.click("Start over")
  tab.click("Spoon bridge")
  expect pick_at(tab, 150, 545) == "Lemon bulb" and pick_at(tab, 400, 180) == "Spoon 1"
  tab.click("Hug")
  wait(200ms)
  expect is_head_at(tab, 600, 150)
}

test "a trick's count starts again on return, and its bulbs glow at once for the tank as it lies" {
  set_time_limit(120s)
  tab = open_trick("Marble dam")
  tab.click("Tickle")
  wait(1500ms)
  dam_the_channel(tab)
  wait(500ms)
  tab.click("Twist")
  tab.click("Marble dam")
  expect tab.is_visible("2 of 2 happy")
  wait(800ms)
  expect not tab.is_visible("You did it!")
  wait(400ms)
  expect tab.is_visible("You did it!")
}

test "a trick that was just won starts afresh once it's left, and keeps its star" {
  set_time_limit(120s)
  tab = open_trick("Twist")
  win_the_twist(tab)
  expect not has_first_angles(tab, :twist)
  tab.click("Hug")
  go_to(tab, "Twist")
  expect has_first_angles(tab, :twist) and tab.has_text(css(".trick"), "These bulbs want to shine")
  expect starred(tab) == ["Twist"]
}
