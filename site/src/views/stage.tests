import test_tabs { BrowserTab, css }
import ../helpers { drag, has_marble_at, make_the_lone_lemon, open_page, pick_at, saved_tank }

with test_tabs

// Lemon is at (480, 160), and has a bead at (480, 122).
fn open_lemon_with_a_marble() -> (BrowserTab, (Int, Int)) {
  tab = open_page(is_calm: true)
  make_the_lone_lemon(tab)
  tab.click("Add a marble")
  center = saved_tank(tab, :workshop).all(:marble)[0].center
  (tab, (center.x.to_int_clamped(), center.y.to_int_clamped()))
}

test "in the Workshop, a marble beside a bulb is dragged by its glass, and the bulb by its bead" {
  set_time_limit(120s)
  (tab, marble) = open_lemon_with_a_marble()
  bulbs = saved_tank(tab, :workshop).all(:bulb)
  drag(tab, marble, (480, 110))
  drag(tab, (480, 110), (600, 110))
  expect has_marble_at(saved_tank(tab, :workshop), 600, 110)
  expect saved_tank(tab, :workshop).all(:bulb) == bulbs
  drag(tab, (600, 110), (480, 110))
  drag(tab, (480, 122), (420, 160))
  expect saved_tank(tab, :workshop).all(:bulb)[0].angle.sin().abs() < 0.02
  expect has_marble_at(saved_tank(tab, :workshop), 480, 110)
}

test "in a try, a marble can be dragged out from under a bulb that swivels" {
  set_time_limit(120s)
  (tab, marble) = open_lemon_with_a_marble()
  tab.click("Try it")
  drag(tab, marble, (480, 160))
  drag(tab, (497, 145), (697, 145))
  expect not tab.has_text(css(".speech"), "Turn it by a whisker!")

  // A try isn't saved, so this finds the marble by pressing on it.
  expect pick_at(tab, 480, 160) == "Lemon bulb" and pick_at(tab, 680, 160) == "Marble 1"
}

test "a press on a marble that just misses a bulb gets the bulb only if it floats" {
  set_time_limit(120s)
  (tab, marble) = open_lemon_with_a_marble()
  drag(tab, marble, (530, 160))
  for (tie, got) in [("Swivel", "Marble 1"), ("Tied", "Marble 1"), ("Float", "Lemon bulb")] {
    tab.click("Lemon bulb")
    tab.click(tie)
    tab.press("h")
    expect pick_at(tab, 506, 160) == got
  }
}
