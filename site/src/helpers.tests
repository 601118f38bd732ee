import test_tabs { BrowserTab, TestColor, becomes_true, css, open_blank_tab, open_tab, wait }
import ./rules/helpers { lone_lemon }
import ./rules/layout { Layout }
import ./rules/own { OwnTrick }
import ./rules/plane { Point, point }
import ./rules/room { Room }
import ./rules/snapshot
import ./rules/start { Start }
import ./rules/tricks { Trick }

pub fn open_page() -> BrowserTab {
  tab = open_tab("/")
  tab.set_frame_rate(10)
  tab
}

// On a phone the tank stands upright.
pub fn open_phone_page() -> BrowserTab {
  tab = open_blank_tab()
  tab.add_touch_screen()
  tab.resize(390, 800)
  tab.visit("/")
  tab.set_frame_rate(10)
  wait(200ms)
  tab
}

pub fn open_calm_phone_page(width: Int, height: Int) -> BrowserTab {
  tab = open_phone_page()
  tab.set_reduced_motion(true)
  tab.resize(width, height)
  wait(200ms)
  tab
}

pub fn status(tab: BrowserTab) -> Text { tab.texts(css(".tickler p")).join("") }

// How much of the timer's track its bar fills.
pub fn bar_share(tab: BrowserTab) -> F64 {
  tab.bounding_box(css(".tickler .timer div")).width
    / tab.bounding_box(css(".tickler .timer")).width
}

// The canvas's pixel for a point of the tank, which is 960 by 600.
pub fn pixel(tab: BrowserTab, x: Int, y: Int) -> (F64, F64) {
  box = tab.bounding_box(css("canvas"))
  if box.height > box.width {
    (F64(600 - y) * box.width / 600.0, F64(x) * box.height / 960.0)
  } else {
    (F64(x) * box.width / 960.0, F64(y) * box.height / 600.0)
  }
}

pub fn point_at(tab: BrowserTab, x: Int, y: Int) {
  (left, top) = pixel(tab, x, y)
  tab.point_at(css("canvas"), left, top)
}

// Where a point of the tank is in the window.
pub fn spot_of(tab: BrowserTab, x: Int, y: Int) -> Point {
  (box, (left, top)) = (tab.bounding_box(css("canvas")), pixel(tab, x, y))
  point(box.x + left, box.y + top)
}

// A step first scrolls its target into sight. These two aim at the whole page, which is left as it
// is, and so they reach whatever is at that spot of the window.

pub fn finger_down_at(tab: BrowserTab, spot: Point) {
  body = tab.bounding_box(css("body"))
  tab.finger_down(css("body"), spot.x - body.x, spot.y - body.y)
}

pub fn finger_move_to(tab: BrowserTab, spot: Point) {
  body = tab.bounding_box(css("body"))
  tab.finger_move(css("body"), spot.x - body.x, spot.y - body.y)
}

pub fn color_at(tab: BrowserTab, x: Int, y: Int) -> TestColor {
  (left, top) = pixel(tab, x, y)
  tab.color_at(css("canvas"), left, top)
}

pub fn drag(tab: BrowserTab, from: (Int, Int), to: (Int, Int)) {
  point_at(tab, from.0, from.1)
  tab.pointer_down()
  point_at(tab, to.0, to.1)
  tab.pointer_up()
  wait(200ms)
}

// Looks for the coral of the eel's chin.
pub fn is_head_at(tab: BrowserTab, x: Int, y: Int) -> Bool {
  (left, top) = pixel(tab, x, y)
  box = tab.bounding_box(css("canvas"))
  chin = top + 21.0 * max(box.width, box.height) / 960.0
  tab.color_at(css("canvas"), left, chin) == TestColor { r: 255, g: 138, b: 107, a: 255 }
}

pub fn glow_of(tab: BrowserTab, color: Str) -> Int {
  tab.texts("{color} bulb").join("").replace("%", "").to_int() else panic("no glow is shown")
}

pub fn reload(tab: BrowserTab) {
  tab.reload()
  tab.set_frame_rate(10)
}

pub fn win_the_dam(tab: BrowserTab) {
  drag(tab, (640, 450), (570, 25))
  drag(tab, (560, 470), (570, 85))
  tab.click("Tickle")
  expect becomes_true(3s, () => tab.is_visible("You did it!"))
}

pub fn picked(tab: BrowserTab) -> Text {
  tab.name_of(css(".tray .tools:not([aria-label='Toy box'])"))
}

// The name of the toy that a press on this point picks, or of the last one if there's none there.
pub fn pick_at(tab: BrowserTab, x: Int, y: Int) -> Text {
  drag(tab, (x, y), (x, y))
  picked(tab)
}

// Each of these bulbs starts across the current.
pub fn win_the_twist(tab: BrowserTab) {
  for color in ["Lemon", "Rose", "Mint"] {
    tab.click("{color} bulb")
    for _ in 0..8 { tab.click("Turn left") }
  }

  tab.click("Tickle")
  expect becomes_true(3s, () => tab.is_visible("You did it!"))
}

// Whether each of the trick's bulbs has its whiskers' beads painted where they began.
pub fn has_first_angles(tab: BrowserTab, trick: Trick) -> Bool {
  wait(200ms)
  trick.layout().all(:bulb).all(bulb => {
    bead = bulb.ends().1
    color = color_at(tab, bead.x.round().to_int_clamped(), bead.y.round().to_int_clamped())
    color == TestColor { r: 255, g: 217, b: 160, a: 255 }
  })
}

// How many marbles Free play has. This picks each toy in turn.
pub fn count_marbles(tab: BrowserTab) -> Int {
  var names = Set<Text>()
  for _ in 0..14 {
    tab.press("n")
    names.add(picked(tab))
  }

  names.count(name => name.starts_with("Marble"))
}

// The ticket's cases for the Workshop all have reduced motion.
pub fn open_calm_page() -> BrowserTab {
  tab = open_page()
  tab.set_reduced_motion(true)
  wait(200ms)
  tab
}

pub fn open_title(tab: BrowserTab) -> Text {
  tab.texts(css("[role=tab][aria-selected=true]")).join("")
}

// The names of the tank's toys, sorted. This picks each in turn.
pub fn toy_names(tab: BrowserTab) -> List<Text> {
  var names = List<Text>()
  loop {
    tab.press("n")
    name = picked(tab)
    if name == "No toy is picked" or names.has(name) { return names.sorted() }
    names.push(name)
  }
}

// Undo is then on offer, and would bring back a Workshop that has just a spoon.
pub fn copy_the_dam(tab: BrowserTab) {
  for button in ["Workshop", "Add a spoon", "Marble dam", "Copy to Workshop"] { tab.click(button) }
}

pub fn saved_tank(tab: BrowserTab, room: Room) -> Layout {
  text = tab.stored(:local, "eel-party-tank-{room.key()}") else ""
  snapshot.read_back(text, room) else panic("no tank is saved")
}

// A pointer is placed only to about a pixel.
pub fn has_marble_at(layout: Layout, x: Int, y: Int) -> Bool {
  layout.all(:marble).any(marble => marble.center.distance_to(point(F64(x), F64(y))) < 1.0)
}

// Leaves a tied eel in the Workshop, and a swiveling Lemon bulb with a sun, which is picked.
pub fn make_the_lone_lemon(tab: BrowserTab) {
  tab.click("Twist")
  tab.click("Copy to Workshop")
  for color in ["Rose", "Mint"] {
    tab.click("{color} bulb")
    tab.click("Take it out")
  }

  tab.click("Lemon bulb")
}

// Turns the Lemon bulb along the current. It tickles the eel only if there's no spark to spare.
pub fn win_the_lone_lemon(tab: BrowserTab) {
  for _ in 0..8 { tab.click("Turn left") }
  for _ in 0..20 {
    if not status(tab).lower_ascii().contains("spark") { tab.press("t") }
    wait(600ms)
    if tab.is_visible("You did it!") { break }
  }

  expect tab.is_visible("You did it!")
}

pub fn starred(tab: BrowserTab) -> List<Text> { tab.texts(css("[role=tab]:has(.star)")) }

pub fn titles(tab: BrowserTab) -> List<Text> { tab.texts(css("[role=tab]")) }

pub fn own_titles(tab: BrowserTab) -> List<Text> { titles(tab)[8..].list() }

// A star adds to a tab's label.
pub fn open_tab_named(tab: BrowserTab, title: Str) { tab.click(css("[role=tab]", text: title)) }

// The Workshop has to hold the lone Lemon.
pub fn win_a_try(tab: BrowserTab) {
  tab.click("Workshop")
  tab.click("Try it")
  win_the_lone_lemon(tab)
}

pub fn keep_as(tab: BrowserTab, name: Str) {
  if tab.count(css("dialog")) == 0 { tab.click("Keep it") }
  tab.type(css("dialog input"), name)
  tab.click("Keep")
}

// Opens a page whose browser has kept the lone Lemon under these names. Their ids count from 0.
pub fn open_with_own_tricks(tab: BrowserTab, names: [Text]) {
  for order, name in names {
    trick = OwnTrick { id: "{order}", name, order, start: Start.of(lone_lemon()) }
    tab.store(:local, "eel-party-own-{order}", snapshot.write_trick(trick))
  }

  tab.set_reduced_motion(true)
  tab.visit("/")
  tab.set_frame_rate(10)
}
