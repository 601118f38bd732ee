// Each thing has to be painted where the rules have it, so these tests ask the rules where to look.
import test_tabs { BrowserTab, TestColor, css, wait }
import ../helpers {
  color_at, desktop, drag, glow_of, hold, is_head_at, open_page, open_trick, phone, win_the_dam,
}
import ../rules/plane { Point, toward }
import ../rules/tank { Tank }
import ../rules/tricks { Trick }

with test_tabs

fn open_on_each_screen(trick: Trick) -> BrowserTab {
  open_trick(trick.title, device: each(desktop, phone))
}

fn color_of(tab: BrowserTab, at: Point) -> TestColor {
  color_at(tab, at.x.round().to_int_clamped(), at.y.round().to_int_clamped())
}

// The water is the canvas's background, so its pixels are nearly clear, or else a dark shadow.
fn is_water(tab: BrowserTab, at: Point) -> Bool {
  color = color_of(tab, at)
  color.a < 45 or color.a < 110 and color.b < 100
}

fn is_solid(tab: BrowserTab, at: Point, r: u8, g: u8, b: u8) -> Bool {
  color_of(tab, at) == TestColor { r, g, b, a: 255 }
}

fn is_steel(tab: BrowserTab, at: Point) -> Bool {
  color = color_of(tab, at)
  color.a == 255 and 130 < color.r <= color.g <= color.b
}

test "each whisker's bead is painted where its voltage is read" {
  set_time_limit(120s)
  tab = open_on_each_screen(:twist)

  // These lie at 90, 150 and 20 degrees.
  for bulb in Trick.twist.layout().toys {
    (first, second) = bulb.ends()
    expect is_solid(tab, first, 255, 217, 160) and is_solid(tab, second, 255, 217, 160)
  }
}

test "a spoon is painted where its metal is, with the bowl at the right end" {
  set_time_limit(120s)
  tab = open_on_each_screen(:bridge)
  drag(tab, (810, 545), (800, 150))
  for _ in 0..3 { tab.click("Turn right") }

  // This takes the white ring off the spoon's handle.
  tab.click("Lemon bulb")
  wait(200ms)
  spoon = Toy { kind: :spoon, center: point(800.0, 150.0), angle: 30.0.to_radians() }
  side = toward(spoon.angle).quarter_turn()
  for (shape, end) in [(spoon.bowl(), spoon.bowl().from), (spoon.handle(), spoon.handle().to)] {
    expect is_steel(tab, (shape.from + shape.to) / 2.0)
    for way in [side, -side, (end - spoon.center).direction()] {
      expect is_steel(tab, end + way * (shape.radius - 5.0))
      expect is_water(tab, end + way * (shape.radius + 5.0))
    }
  }
}

test "a marble is painted where its glass is, and at its size" {
  set_time_limit(120s)
  tab = open_on_each_screen(:dam)
  marble = Trick.dam.layout().all(:marble)[2]
  for angle in [0.0, 1.6, 3.1, 4.7] {
    expect not is_water(tab, marble.center + toward(angle) * 24.0)
    expect is_water(tab, marble.center + toward(angle) * 31.0)
  }
}

test "the eel is painted where its skin and its poles are" {
  set_time_limit(120s)
  tab = open_on_each_screen(:bridge)

  // This eel is curled in a half circle. It has spots on the odd joints, and bows on 6 and 20.
  eel = Trick.bridge.layout().eel
  for joint in [4, 8, 12, 16, 22] {
    expect is_solid(tab, eel.joints[joint], 150, 119, 240)
    expect is_water(tab, eel.joints[joint] + eel.forward(joint).quarter_turn() * 34.0)
  }

  expect is_solid(tab, eel.head(), 255, 138, 107)
  expect is_solid(tab, eel.tail() + point(8.0, 8.0), 98, 184, 255)
}

// The share of these points at which a spoon's steel shows.
fn steel_share(tab: BrowserTab, points: [Point]) -> F64 {
  F64(points.count(at => is_steel(tab, at))) / F64(points.size)
}

test "a voltage tag steps back from a spoon's handle that lies just where it would be" {
  set_time_limit(120s)
  tab = open_on_each_screen(:bridge)
  drag(tab, (590, 545), (570, 233))
  tab.click("Lemon bulb")
  tab.click("Voltage")
  tab.click("Tickle")
  wait(200ms)
  expect steel_share(tab, List.filled_by(20, i => point(F64(604 + 2 * i), 234.0))) == 1.0

  // The tag is beyond the handle, in blue, since this whisker is just below zero.
  expect List.filled_by(18, i => 212 - 3 * i).any(y => {
    row_of(tab, 618, 642, y).has(TestColor { r: 98, g: 184, b: 255, a: 255 })
  })
}

test "a spoon that a voltage tag can't get clear of shows through it" {
  set_time_limit(120s)
  tab = open_on_each_screen(:bridge)
  drag(tab, (590, 545), (630, 180))
  for _ in 0..9 { tab.click("Turn left") }
  tab.click("Lemon bulb")
  tab.click("Voltage")
  tab.click("Tickle")
  wait(200ms)
  under = List.filled_by(49, i => point(F64(618 + i % 7 * 4), F64(221 + i / 7 * 4)))
  expect 0.3 < steel_share(tab, under) < 1.0
}

test "each wish is at least twice as near its own bulb as any other, and clear of its whiskers" {
  for trick in Trick.all[1..] {
    bulbs = trick.layout().all(:bulb)
    for bulb in bulbs {
      place = party_favors.place_of_wish(bulb)
      gap = place.distance_to(bulb.center)
      expect bulbs.all(other => other == bulb or place.distance_to(other.center) > 2.0 * gap)
      expect place.distance_to(bulb.ends().1) > 25.0
    }
  }
}

test "in Hug, each sun is ringed in its own bulb's color" {
  set_time_limit(120s)
  tab = open_on_each_screen(:hug)
  rings = Trick.hug.layout().toys
    .map(bulb => color_of(tab, party_favors.place_of_wish(bulb) + point(13.0, 0.0)))
  [lemon, rose, mint] = rings else panic("Hug has three bulbs")
  expect min(lemon.r, lemon.g) > lemon.b + 60 and rose.r > rose.g + 60 and mint.g > mint.r + 60
}

fn row_of(tab: BrowserTab, from: Int, to: Int, y: Int) -> List<TestColor> {
  List.filled_by((to - from) / 2, i => color_at(tab, from + 2 * i, y))
}

// In the marble dam, these rows cross the water's shimmer, the sparks on the streams, the eel's
// fin, its spots, and a bulb's rim.
fn decorations(tab: BrowserTab) -> List<List<TestColor>> {
  [(100, 280, 540), (340, 440, 200), (440, 480, 148), (460, 500, 126), (460, 480, 262)].map(
    ((from, to, y)) => row_of(tab, from, to, y)
  )
}

test "with reduced motion the decoration holds still, and the bulbs still light" {
  set_time_limit(120s)
  is_reduced = each(true, false)
  tab = open_page()
  tab.set_reduced_motion(is_reduced)
  tab.click("Marble dam")
  tab.click("Tickle")

  // By now the eel has stopped squirming, and its ripples have died down.
  wait(3s)
  before = decorations(tab)
  wait(600ms)
  after = decorations(tab)
  expect List.filled_by(5, i => after[i] == before[i]) == List.filled(5, is_reduced)
  expect glow_of(tab, "Rose") >= 60
}

test "with reduced motion a trick is won without confetti, and the eel still swims if asked" {
  set_time_limit(120s)
  is_reduced = each(true, false)
  tab = open_page()
  tab.set_reduced_motion(is_reduced)
  tab.click("Marble dam")
  tab.click("Just lights")
  win_the_dam(tab)
  wait(300ms)
  has_confetti = [340, 360, 380].any(y => row_of(tab, 380, 580, y).any(color => color.a == 255))
  expect has_confetti == not is_reduced

  tab.click("Free play")
  wait(200ms)
  expect is_head_at(tab, 660, 290)
  tab.click("Swim")
  wait(1s)
  expect not is_head_at(tab, 660, 290)
}

// The marble dam, with nothing in the picture that moves by itself.
fn open_still_dam(lens: Str) -> BrowserTab {
  tab = open_trick("Marble dam", is_calm: true)
  tab.click(lens)
  wait(200ms)
  tab
}

fn thickest(colors: [TestColor]) -> Int { colors.map(color => Int(color.a)).max() else 0 }

test "a bulb's pool of light, the streams and the voltage's colors all fade with the spark" {
  set_time_limit(120s)
  (lens, from, to, y) =
    each(("Just lights", 476, 484, 310), ("Current", 60, 180, 300), ("Voltage", 900, 908, 250))
  tab = open_still_dam(lens)
  unlit = thickest(row_of(tab, from, to, y))
  tab.click("Tickle")
  wait(5s)
  full = thickest(row_of(tab, from, to, y))

  // About a quarter of the spark's strength is left.
  wait(800ms)
  faded = thickest(row_of(tab, from, to, y))
  expect unlit < 15 and full > 50 and faded * 2 < full
}

test "the white line of zero volts is painted where the voltage changes sign" {
  set_time_limit(120s)
  tab = open_still_dam("Voltage")
  tab.click("Tickle")
  wait(1500ms)
  var tank = Tank(Trick.dam.layout())
  tank.tickle()
  tank.advance(1500)
  whites = List.filled_by(80, i => point(F64(440 + i), 380.0)).filter(at => {
    color = color_of(tab, at)
    color.a > 100 and min(color.r, color.b) > 235
  })

  expect not whites.is_empty() and whites.all(at => tank.voltage_at(at).abs() <= 2)
}

test "the eel is painted as it squirms, and then as it was" {
  set_time_limit(120s)
  tab = open_still_dam("Just lights")
  tab.set_reduced_motion(false)
  tab.click("Tickle")

  // This row is just clear of the body while that lies straight.
  wait(500ms)
  expect thickest(row_of(tab, 390, 570, 147)) == 255
  wait(1s)
  expect thickest(row_of(tab, 390, 570, 147)) < 255
}

test "with reduced motion a tickled eel looks pleased and lies still, and the bulbs light steadily" {
  set_time_limit(120s)
  is_reduced = each(true, false)
  tab = open_page()
  tab.set_reduced_motion(is_reduced)
  tab.click("Lullaby")
  tab.click("Just lights")
  tab.click("Tickle")
  wait(100ms)

  // It laughs with its eyes shut, so there's no white in this one.
  expect not is_solid(tab, point(698.0, 291.0), 255, 255, 255)
  (glows, body) = (tab.texts(css(".lamp")), column_of(tab, 480, 270, 330))
  var is_steady = true, is_still = true
  for _ in 0..16 {
    wait(300ms)
    if tab.texts(css(".lamp")) != glows { is_steady = false }
    if column_of(tab, 480, 270, 330) != body { is_still = false }
  }

  expect is_steady == is_reduced and is_still == is_reduced
  expect is_solid(tab, point(698.0, 291.0), 255, 255, 255)
}

// Which of these points are covered by something solid.
fn column_of(tab: BrowserTab, x: Int, from: Int, to: Int) -> List<Bool> {
  List.filled_by((to - from) / 4, i => color_at(tab, x, from + 4 * i).a == 255)
}

test "a dragged eel leaves painted ripples, but not with reduced motion" {
  set_time_limit(120s)
  is_reduced = each(true, false)
  tab = open_page()
  tab.set_reduced_motion(is_reduced)
  tab.click("Hug")
  hold(tab, (310, 300), (310, 100))
  wait(300ms)

  // The eel has left this row. The shimmer and the sand are fainter than a fresh ripple.
  expect (thickest(row_of(tab, 60, 560, 250)) > 20) == not is_reduced
}

test "a bulb bobs in the eel's wake, and settles again" {
  set_time_limit(120s)
  tab = open_trick("Hug", is_calm: true)

  // This bulb is tied down, so its globe changes only as it rises and falls.
  calm = row_of(tab, 684, 694, 300)
  drag(tab, (520, 300), (650, 230))
  expect row_of(tab, 684, 694, 300) != calm
  wait(2s)
  expect row_of(tab, 684, 694, 300) == calm
}
