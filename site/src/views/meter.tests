import test_tabs { BrowserTab, TestColor, css, wait }
import ../helpers {
  color_at, dam_the_channel, drag, glow_of, glows, hold, open_page, open_trick, picked,
}

with test_tabs

// The meter's three figures, in tenths of a volt.
fn figures(tab: BrowserTab) -> List<Int> {
  tab.texts(css(".whiskers dd")).map(text => {
    text.replace("−", "-").replace(".", "").replace(" V", "").to_int() else panic("not a voltage")
  })
}

test "every bulb is dark until the eel is tickled, and again when its spark is over" {
  set_time_limit(120s)
  tab = open_page()
  dark = List.filled(8, Text("0%"))
  expect tab.texts(css(".lamp")) == dark and figures(tab) == [0, 0, 0]
  tab.click("Tickle")
  expect tab.count(css(".lamp", text: "0%")) < 2
  wait(6200ms)
  expect tab.texts(css(".lamp")) == dark and tab.is_visible("No spark, so no difference.")
}

test "each bulb's glow is its whiskers' difference, as a share of twelve volts" {
  set_time_limit(120s)
  tab = open_page()
  tab.click("Tickle")
  for color in ["Lemon", "Rose", "Mint", "Peach", "Grape", "Sky", "Cherry", "Lime"] {
    tab.click("{color} bulb")
    expect tab.texts(css(".meter h2")) == ["{color} bulb"]
    [first, second, difference] = figures(tab) else panic("the meter has three figures")
    expect difference == (first - second).abs()
    expect F64(glow_of(tab, color)) == min(100.0, (F64(difference) / 1.2).round())

    // Rose is beyond the head, and Mint is beyond the tail.
    if color == "Rose" { expect first > second > 0 }
    if color == "Mint" { expect first < 0 and second < 0 }
  }
}

test "a bulb that's turned across the current fades, in the meter and in the picture" {
  set_time_limit(120s)
  tab = open_page()
  tab.click("Just lights")
  drag(tab, (620, 460), (820, 550))
  drag(tab, (420, 440), (470, 470))
  tab.click("Tickle")
  expect glow_of(tab, "Peach") > 70 and color_at(tab, 470, 465).b > 160

  hold(tab, (507, 462), (480, 570))
  wait(1500ms)
  expect glow_of(tab, "Peach") < 25 and color_at(tab, 475, 470).b < 70
}

test "the lenses show the voltage in color, or leave the water clear" {
  set_time_limit(120s)
  tab = open_page()
  tab.click("Tickle")
  tab.click("Voltage")
  wait(200ms)
  (by_head, by_tail) = (color_at(tab, 930, 560), color_at(tab, 30, 30))
  expect by_head.r > 200 and by_head.a > 60 and by_tail.b > 200 and by_tail.a > 60
  tab.click("Just lights")
  wait(200ms)
  expect color_at(tab, 930, 560).a < 30
}

// Whether any of these points of the tank, in one row, has just this color.
fn has_ink(tab: BrowserTab, from: Int, to: Int, y: Int, ink: TestColor) -> Bool {
  List.filled_by(to - from, i => from + i).any(x => color_at(tab, x, y) == ink)
}

test "the tag beside each whisker has the color of that whisker's own voltage" {
  set_time_limit(120s)
  tab = open_page()
  tab.click("Marble dam")
  tab.click("Tickle")
  wait(1500ms)
  (coral, blue) =
    (TestColor { r: 255, g: 138, b: 107, a: 255 }, TestColor { r: 98, g: 184, b: 255, a: 255 })
  expect figures(tab)[0] < 0 and figures(tab)[1] > 0
  expect has_ink(tab, 365, 420, 52, blue) and has_ink(tab, 540, 595, 52, coral)
}

// How many streams cross the water between the dam trick's eel and its second bulb.
fn count_streams(tab: BrowserTab) -> Int {
  is_gold = List.filled_by(70, i => {
    color = color_at(tab, 400, 170 + i)
    color.a > 25 and color.g > color.b + 40
  })

  List.filled_by(69, i => is_gold[i + 1] and not is_gold[i]).count(begins => begins)
}

test "the current is drawn only during a spark, and only through its own lens" {
  set_time_limit(120s)
  tab = open_page()
  tab.click("Marble dam")
  wait(200ms)
  expect count_streams(tab) == 0
  tab.click("Tickle")
  wait(1500ms)
  expect count_streams(tab) >= 2
  tab.click("Just lights")
  wait(200ms)
  expect count_streams(tab) == 0
}

fn picked_and_metered(tab: BrowserTab) -> (Text, Text) {
  (picked(tab), tab.texts(css(".meter h2")).join(""))
}

test "the meter stays on its bulb while the eel is picked, and is empty once that bulb is gone" {
  set_time_limit(120s)
  tab = open_page(is_calm: true)
  tab.click("Rose bulb")
  tab.press("h")
  expect picked_and_metered(tab) == ("No toy is picked", "Rose bulb")
  tab.press("n")
  expect picked_and_metered(tab) == ("Lemon bulb", "Lemon bulb")
  tab.click("Take it out")
  expect picked_and_metered(tab) == ("No toy is picked", "")
  expect tab.is_visible("Pick a bulb to see the voltage at each of its whiskers.")
  tab.press("n")
  expect picked_and_metered(tab) == ("Rose bulb", "Rose bulb")
}

test "the meter says in words why a bulb is dim, glowing, blazing or dark" {
  set_time_limit(120s)
  tab = open_trick("Twist", is_calm: true)
  for _ in 0..2 { tab.click("Tickle") }
  expect glows(tab, "Lemon", 10) and tab.is_visible("A small difference: it’s dim.")
  for _ in 0..4 { tab.click("Turn left") }
  expect glows(tab, "Lemon", 45) and tab.is_visible("A bigger difference: it glows.")
  for _ in 0..4 { tab.click("Turn left") }
  expect glows(tab, "Lemon", 79) and tab.is_visible("A big difference: it blazes!")
  tab.click("Marble dam")
  tab.click("Tickle")
  dam_the_channel(tab)
  expect glows(tab, "Lemon", 0) and tab.is_visible("Equal voltages leave it dark.")
}
