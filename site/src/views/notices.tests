import test_tabs { BoundingBox, css, wait }
import ../helpers {
  drag, keep_as, make_the_lone_lemon, open_page, phone, pick_at, pixel, win_by_the_bead,
  win_the_dam,
}

with test_tabs

const headline = ".headline p"

fn is_within(box: BoundingBox, width: Int, height: Int) -> Bool {
  box.x >= 0.0
    and box.x + box.width <= F64(width)
    and box.y >= 0.0
    and box.y + box.height <= F64(height)
}

test "on a small phone the task shows until the first touch, and the win when it comes" {
  set_time_limit(120s)
  (width, height) = each((375, 553), (320, 568), (568, 320))
  tab = open_page(device: phone)
  tab.resize(width, height)
  expect tab.count(css(headline)) == 0
  tab.click("Marble dam")
  wait(3s)
  expect tab.has_text(css(headline), "Dam its channel with marbles")
  expect is_within(tab.bounding_box(css(headline)), width, height)
  _ = pick_at(tab, 900, 550)
  expect tab.count(css(headline)) == 0
  win_the_dam(tab)
  expect tab.texts(css(headline)) == ["You did it!"]
  expect is_within(tab.bounding_box(css(headline)), width, height)

  // A win can come by the buttons under the tank.
  tab.click("Just lights")
  expect is_within(tab.bounding_box(css(headline)), width, height)
  tab.click("Next: Finale")
  expect tab.has_text(css(headline), "Light four bulbs")
  tab.click("Tickle")
  expect tab.count(css(headline)) == 0
}

test "a touch goes through the task and the win, to what's under them" {
  set_time_limit(120s)
  tab = open_page(device: phone)
  tab.resize(375, 553)
  tab.click("Marble dam")
  drag(tab, (320, 450), (30, 300))
  tab.click("Twist")
  tab.click("Marble dam")
  if each("task", "win") == "win" { win_the_dam(tab) }
  (tank, (x, y)) = (tab.bounding_box(css("canvas")), pixel(tab, 30, 300))
  touch = BoundingBox { x: tank.x + x, y: tank.y + y, width: 1.0, height: 1.0 }
  expect tab.bounding_box(css(headline)).overlaps(touch) and pick_at(tab, 30, 300) == "Marble 1"
}

test "in every window, either the card's words or the headline is in sight" {
  set_time_limit(300s)
  tab = open_page(device: phone)
  tab.click("Marble dam")
  for width in [320, 375, 568, 609, 672, 673, 844, 992, 993, 1280] {
    for height in [320, 416, 417, 512, 513, 568, 720, 721, 1000] {
      if max(width, height) < 568 { continue }
      tab.resize(width, height)
      words =
        tab.bounding_box(css(if tab.is_visible(css(headline)) { headline } else { ".trick p" }))
      expect is_within(words, width, height)
        and not words.overlaps(tab.bounding_box(css(".tickler")))
    }
  }
}

test "on a small phone a try says to keep it, and an own trick's win doesn't" {
  set_time_limit(120s)
  tab = open_page(device: phone.sized(375, 553), is_calm: true)
  make_the_lone_lemon(tab)
  tab.click("Try it")
  expect tab.texts(css(headline)) == ["1 bulb wants to shine. Win it to keep it."]
  win_by_the_bead(tab)
  expect tab.texts(css(headline)) == ["You did it! Keep it below."]
  expect tab.texts(css(".trick p")) == ["Your trick can be done, so it’s ready for a friend."]
  keep_as(tab, "Ann")

  // Any sooner, a press near Keep would be the second half of a double tap.
  wait(600ms)
  win_by_the_bead(tab)
  expect tab.texts(css(headline)) == ["You did it!"]
  expect tab.texts(css(".trick p")) == ["Every bulb got its wish."]
}
