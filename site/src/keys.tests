import test_tabs { BrowserTab, css, role, wait }
import ./helpers {
  copy_the_dam, drag, glow_of, is_head_at, open_page, pick_at, saved_tank, status, toy_names,
}
import ./rules/layout { Layout }
import ./rules/toy { Toy }
import ./rules/tricks { Trick }

with test_tabs

test "a key that's held down tickles the eel just once" {
  set_time_limit(120s)
  tab = open_page()
  tab.key_down("t")
  for _ in 0..3 { tab.key_repeat("t") }
  tab.key_up("t")
  expect status(tab) == "Sparking! 4 pulses left."

  tab.focus("Tickle")
  tab.key_down("enter")
  for _ in 0..3 { tab.key_repeat("enter") }
  tab.key_up("enter")
  expect status(tab) == "Sparking! 3 pulses left."
}

test "the arrow keys move the head once it's picked, and go on while they're held" {
  set_time_limit(120s)
  tab = open_page()
  tab.click("Free play")
  expect tab.is_enabled("Take it out")
  tab.press("h")
  expect tab.is_disabled("Take it out")
  tab.key_down("down")
  for _ in 0..7 { tab.key_repeat("down") }
  tab.key_up("down")
  wait(200ms)
  expect is_head_at(tab, 660, 370)
  tab.press("right")
  expect tab.texts(css(".trick h2")) == ["Free play"]
}

test "the arrow keys slide a spoon under a bulb during a spark, which puts it out" {
  set_time_limit(120s)
  tab = open_page()
  drag(tab, (620, 460), (420, 540))
  for _ in 0..2 { tab.click("Turn right") }
  tab.press("t")
  expect glow_of(tab, "Peach") > 40
  for _ in 0..10 { tab.press("up") }
  expect glow_of(tab, "Peach") < 15
}

test "a trick can be won with the keys alone" {
  set_time_limit(120s)
  tab = open_page()
  tab.press_in("Free play", "right")
  expect tab.texts(css(".trick h2")) == ["Twist"]
  for (key, presses) in [("q", 15), ("q", 16), ("q", 15)] {
    for _ in 0..presses { tab.press(key) }
    tab.press("n")
  }

  tab.press("t")
  wait(2500ms)
  expect tab.is_visible("You did it!") and glow_of(tab, "Mint") >= 60
}

test "the eel says why an arrow key can't move it" {
  set_time_limit(120s)
  tab = open_page()
  tab.click("Twist")
  tab.press("h")
  tab.press("up")
  expect tab.texts(css(".speech")) == ["I’m tied up!"]
}

// What the eel says to a key, once it has finished whatever it was saying.
fn answer_to(tab: BrowserTab, key: Str) -> Text {
  wait(2s)
  tab.press(key)
  tab.texts(css(".speech")).join("")
}

test "in every trick, the eel explains just those keys that a tie holds back" {
  set_time_limit(300s)
  tab = open_page()
  tab.set_frame_rate(1)
  tab.press("t")
  for trick in Trick.all[1..] {
    tab.click(trick.title)
    for end in ["h", "l"] {
      tab.press(end)
      expect answer_to(tab, "up") == if trick.layout().is_eel_tied { "I’m tied up!" } else { "" }
    }

    for toy in trick.layout().toys {
      tab.press("n")
      expect (answer_to(tab, "up"), answer_to(tab, "e")) == match toy.tether {
        :loose => ("", "")
        :swivels => ("Turn it by a whisker!", "")
        :tied => ("That bulb is tied down!", "That bulb is tied down!")
      }
    }
  }
}

test "the help lists the keys, which do nothing while it's open" {
  set_time_limit(120s)
  tab = open_page()
  tab.click("How it works")
  expect tab.has_text(role(:dialog), "Tickle the eel") and tab.has_text(role(:dialog), "Try it")
  tab.press("t")
  tab.press("escape")
  expect tab.count(role(:dialog)) == 0 and status(tab) == "5 pulses left."
}

test "Q and E do nothing to a marble, so Undo stays on offer" {
  set_time_limit(120s)
  tab = open_page(is_calm: true)
  copy_the_dam(tab)
  expect pick_at(tab, 640, 450) == "Marble 5"
  for key in ["q", "q", "e"] {
    tab.press(key)
    expect tab.is_visible("Undo")
  }

  tab.click("Undo")
  expect toy_names(tab) == ["Spoon 1"]
}

// A saved tank has no speeds, and a marble looks the same at any angle.
fn workshop_as_seen(tab: BrowserTab) -> Layout {
  saved = saved_tank(tab, :workshop)
  toys = saved.toys.map(toy => if toy.kind == :marble { Toy { ..toy, angle: 0.0 } } else { toy })
  Layout { ..saved, toys }
}

test "a key ends the offer of Undo just when it changes something that can be seen" {
  set_time_limit(300s)

  // Each is put in a corner, where two of the arrows can't move it.
  (picks, place) = each((0, (480, 190)), (8, (620, 460)), (9, (110, 370)), (-1, (660, 290)))
  tab = open_page(is_calm: true)
  tab.click("Just lights")
  drag(tab, place, (0, 600))
  for key in ["left", "down", "right", "q", "e"] {
    tab.click("Free play")
    tab.click("Copy to Workshop")
    if picks < 0 { tab.press("h") }
    for _ in 0..picks { tab.press("n") }
    before = workshop_as_seen(tab)
    tab.press(key)
    expect tab.is_visible("Undo") == (workshop_as_seen(tab) == before)
  }
}
