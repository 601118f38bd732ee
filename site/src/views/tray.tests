import test_tabs { css, wait }
import ../helpers {
  count_marbles, drag, glow_of, has_first_angles, hold, is_head_at, open_page, phone, reload,
  status, win_the_twist,
}

with test_tabs

test "bulbs can be added until the box is empty, and one that's taken out goes back in it" {
  set_time_limit(120s)
  tab = open_page()
  for _ in 0..4 { tab.click("Add a bulb") }
  expect tab.count(css(".lamp")) == 12 and tab.is_disabled("Add a bulb")
  expect tab.texts(css(".meter h2")) == ["Iris bulb"]
  tab.click("Mint bulb")
  tab.click("Take it out")
  expect tab.count(css(".lamp")) == 11 and tab.is_disabled("Take it out")
  tab.click("Add a bulb")
  expect tab.texts(css(".meter h2")) == ["Mint bulb"]
}

test "a tank with no bulbs says so, and can still be tickled" {
  set_time_limit(120s)
  tab = open_page()
  for color in ["Lemon", "Rose", "Mint", "Peach", "Grape", "Sky", "Cherry", "Lime"] {
    tab.click("{color} bulb")
    tab.click("Take it out")
  }

  tab.click("Tickle")
  wait(200ms)
  expect tab.is_visible("There are no bulbs in the tank. Drop one in!")
}

test "the turn buttons swing a bulb across the current, and back" {
  set_time_limit(120s)
  tab = open_page()
  tab.click("Peach bulb")
  tab.click("Tickle")
  along = glow_of(tab, "Peach")
  for _ in 0..10 { tab.click("Turn right") }
  expect along > 80 and glow_of(tab, "Peach") < 30
  for _ in 0..10 { tab.click("Turn left") }
  expect glow_of(tab, "Peach") > 80
}

test "a spoon that's slid under both whiskers puts a bulb out" {
  set_time_limit(120s)
  tab = open_page()
  drag(tab, (620, 460), (420, 440))
  for _ in 0..2 { tab.click("Turn right") }
  tab.click("Tickle")
  expect glow_of(tab, "Peach") < 15
  expect tab.texts(css(".meter h2")) == ["Lemon bulb"]
}

test "a spoon dims a bulb as it's slid under it during a spark, until it's taken out" {
  set_time_limit(120s)
  tab = open_page()
  drag(tab, (620, 460), (820, 520))
  for _ in 0..2 { tab.click("Turn right") }
  tab.click("Tickle")
  expect glow_of(tab, "Peach") > 60
  hold(tab, (820, 520), (420, 440))
  wait(200ms)
  expect glow_of(tab, "Peach") < 15
  tab.pointer_up()
  tab.click("Take it out")
  expect glow_of(tab, "Peach") > 60
}

test "starting over puts everything back, but doesn't refill the eel" {
  set_time_limit(120s)
  tab = open_page()
  tab.click("Add a bulb")
  drag(tab, (660, 290), (500, 330))
  tab.click("Swim")
  for _ in 0..5 { tab.click("Tickle") }
  tab.click("Start over")
  wait(200ms)
  expect tab.count(css(".lamp")) == 8 and is_head_at(tab, 660, 290) and not tab.is_checked("Swim")
  expect status(tab) == "Last spark! Then a nap."
}

test "Undo brings back the tank from before two Start overs, and leaves the eel's spark alone" {
  set_time_limit(120s)
  tab = open_page()
  expect not tab.is_visible("Undo")
  tab.click("Add a marble")
  for _ in 0..2 { tab.click("Start over") }
  expect count_marbles(tab) == 2
  tab.click("Tickle")
  tab.click("Undo")
  expect count_marbles(tab) == 3 and status(tab) == "Sparking! 4 pulses left."
  expect not tab.is_visible("Undo")
  reload(tab)
  expect count_marbles(tab) == 3
  tab.click("Start over")
  expect tab.is_visible("Undo")
  tab.click("Add a spoon")
  expect not tab.is_visible("Undo")
}

test "Undo during a spark lights the bulbs at once for the tank that's back" {
  set_time_limit(120s)
  tab = open_page()
  drag(tab, (620, 460), (420, 440))
  for _ in 0..2 { tab.click("Turn right") }
  tab.click("Start over")
  tab.click("Tickle")
  expect glow_of(tab, "Peach") > 60
  tab.click("Undo")
  expect glow_of(tab, "Peach") < 15 and tab.is_focused(css(".undo"))
}

test "the offer of Undo ends with any change to the tank, another trick or a reload" {
  set_time_limit(120s)
  tab = open_page()
  for change in [
    "Add a bulb", "Take it out", "Turn left", "up", "e", "eel", "spoon", "whisker", "reload", "Hug",
  ] {
    tab.click("Start over")
    expect tab.is_visible("Undo")
    match change {
      "up" | "e" => tab.press(change)
      "eel" => drag(tab, (660, 290), (500, 330))
      "spoon" => drag(tab, (620, 460), (700, 500))
      "whisker" => drag(tab, (517, 198), (480, 260))
      "reload" => reload(tab)
      else => tab.click(change)
    }

    expect not tab.is_visible("Undo")
  }

  tab.click("Free play")
  expect not tab.is_visible("Undo")
}

test "the offer outlasts tickles, picking, looking, swimming and drifting" {
  set_time_limit(120s)
  tab = open_page()
  drag(tab, (660, 290), (500, 330))
  tab.click("Start over")
  for place in [(660, 290), (620, 460), (480, 190), (900, 550)] { drag(tab, place, place) }
  for control in ["Tickle", "Rose bulb", "Voltage", "Free play", "Swim"] { tab.click(control) }
  wait(1s)
  tab.click("Start over")
  tab.click("Undo")
  wait(200ms)
  expect is_head_at(tab, 500, 330) and status(tab) == "Sparking! 3 pulses left."
}

test "pulling at what's tied moves nothing, so it doesn't end the offer" {
  set_time_limit(120s)
  tab = open_page()
  tab.click("Twist")
  tab.click("Turn left")
  tab.click("Start over")
  drag(tab, (683, 300), (800, 300))
  drag(tab, (480, 160), (600, 100))
  for key in ["up", "h", "up"] { tab.press(key) }
  expect has_first_angles(tab, :twist)
  tab.click("Undo")
  expect not has_first_angles(tab, :twist)
}

test "Undo brings back a win, and that trick still starts afresh once it's left" {
  set_time_limit(120s)
  tab = open_page()
  tab.click("Twist")
  win_the_twist(tab)
  tab.click("Start over")
  expect not tab.is_visible("You did it!")
  tab.click("Undo")
  expect tab.is_visible("You did it!") and not has_first_angles(tab, :twist)
  reload(tab)
  expect has_first_angles(tab, :twist)
}

test "Undo has a place of its own, so no other control moves as it appears" {
  set_time_limit(120s)
  (width, height) = each((1280, 800), (390, 800), (320, 568), (568, 320))
  tab = open_page(device: phone)
  tab.resize(width, height)
  for title in ["Free play", "Twist"] {
    tab.click(title)
    tab.click("Start over")
    (others, undo) = (css(".tray button:not(.undo *)"), tab.bounding_box("Undo"))
    places = tab.bounding_boxes(others)
    expect not places.any(place => place.overlaps(undo))
    tab.click("Undo")
    expect tab.bounding_boxes(others) == places
  }
}

test "changing tricks, Start over and Undo each switch Swim off, and Swim doesn't end the offer" {
  set_time_limit(120s)
  tab = open_page(is_calm: true)
  for control in ["Swim", "Twist", "Free play"] { tab.click(control) }
  expect not tab.is_checked("Swim")
  for control in ["Swim", "Start over", "Swim"] { tab.click(control) }
  expect tab.is_checked("Swim") and tab.is_visible("Undo")
  tab.click("Undo")
  expect not tab.is_checked("Swim")
}
