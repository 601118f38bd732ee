// What the page's tests share, in the order that a test needs it: opening the page, pointing at the
// tank, reading what shows, reading what's saved, and playing. Places are in the tank's units.
import test_tabs { BrowserTab, TestColor, becomes_true, css, open_blank_tab, wait }
import ./rules/helpers { lone_lemon }
import ./rules/layout { Layout }
import ./rules/own { OwnTrick }
import ./rules/plane { Point, point }
import ./rules/room { Room }
import ./rules/snapshot
import ./rules/start { Start }
import ./rules/tricks { Trick }

// Opening the page.

pub data Device { width: Int, height: Int, has_touch: Bool }

pub const desktop = Device { width: 1280, height: 800, has_touch: false }

// On a phone the tank stands upright.
pub const phone = Device { width: 390, height: 800, has_touch: true }

pub fn Device.sized(self, width: Int, height: Int) -> Device { Device { ..self, width, height } }

// Every frame has to be run, so a low rate keeps the tests quick.
pub const frame_rate = 10

// A calm page has reduced motion, so the eel doesn't squirm and the glows are steady. The browser
// has already kept the lone Lemon under each name in `own_tricks`, with ids that count from 0.
pub fn open_page(
  device: Device = desktop,
  is_calm: Bool = false,
  own_tricks: [Text] = [],
) -> BrowserTab {
  tab = open_blank_tab()
  if device.has_touch { tab.add_touch_screen() }
  tab.resize(device.width, device.height)
  if is_calm { tab.set_reduced_motion(true) }
  for order, name in own_tricks {
    trick = OwnTrick { id: "{order}", name, order, start: Start.of(lone_lemon()) }
    tab.store(:local, "eel-party-own-{order}", snapshot.write_trick(trick))
  }

  tab.visit("/")
  tab.set_frame_rate(frame_rate)
  wait(200ms)
  tab
}

// Opens the page at one of its tabs, and waits until that's painted.
pub fn open_trick(title: Str, device: Device = desktop, is_calm: Bool = false) -> BrowserTab {
  tab = open_page(device: device, is_calm: is_calm)
  tab.click(title)
  wait(200ms)
  tab
}

pub fn reload(tab: BrowserTab) {
  tab.reload()
  tab.set_frame_rate(frame_rate)
}

// Pointing at the tank.

// The canvas's pixel for a point of the tank, which is 960 by 600.
pub fn pixel(tab: BrowserTab, x: Int, y: Int) -> (F64, F64) {
  box = tab.bounding_box(css("canvas"))
  if box.height > box.width {
    (F64(600 - y) * box.width / 600.0, F64(x) * box.height / 960.0)
  } else {
    (F64(x) * box.width / 960.0, F64(y) * box.height / 600.0)
  }
}

// Where a point of the tank is in the window.
pub fn spot_of(tab: BrowserTab, x: Int, y: Int) -> Point {
  (box, (left, top)) = (tab.bounding_box(css("canvas")), pixel(tab, x, y))
  point(box.x + left, box.y + top)
}

pub fn point_at(tab: BrowserTab, x: Int, y: Int) {
  (left, top) = pixel(tab, x, y)
  tab.point_at(css("canvas"), left, top)
}

// Begins a drag with the mouse, and doesn't let go.
pub fn hold(tab: BrowserTab, from: (Int, Int), to: (Int, Int)) {
  point_at(tab, from.0, from.1)
  tab.pointer_down()
  point_at(tab, to.0, to.1)
}

pub fn drag(tab: BrowserTab, from: (Int, Int), to: (Int, Int)) {
  hold(tab, from, to)
  tab.pointer_up()
  wait(200ms)
}

// The name of the toy that a press on this point picks, or of the last one if there's none there.
pub fn pick_at(tab: BrowserTab, x: Int, y: Int) -> Text {
  drag(tab, (x, y), (x, y))
  picked(tab)
}

// A step first scrolls its target into sight. This aims at the whole page, which is left as it is,
// and so it reaches whatever is at that spot of the window. So does `finger_move_to`.
pub fn finger_down_at(tab: BrowserTab, spot: Point) {
  body = tab.bounding_box(css("body"))
  tab.finger_down(css("body"), spot.x - body.x, spot.y - body.y)
}

pub fn finger_move_to(tab: BrowserTab, spot: Point) {
  body = tab.bounding_box(css("body"))
  tab.finger_move(css("body"), spot.x - body.x, spot.y - body.y)
}

// Reading the page's words.

pub fn status(tab: BrowserTab) -> Text { tab.texts(css(".tickler p")).join("") }

// How much of the timer's track its bar fills.
pub fn bar_share(tab: BrowserTab) -> F64 {
  tab.bounding_box(css(".tickler .timer div")).width
    / tab.bounding_box(css(".tickler .timer")).width
}

pub fn glow_of(tab: BrowserTab, color: Str) -> Int {
  tab.texts("{color} bulb").join("").replace("%", "").to_int() else panic("no glow is shown")
}

// Whether a bulb's glow is within one point of this.
pub fn glows(tab: BrowserTab, color: Str, percent: Int) -> Bool {
  (glow_of(tab, color) - percent).abs() <= 1
}

pub fn picked(tab: BrowserTab) -> Text {
  tab.name_of(css(".tray .tools:not([aria-label='Toy box'])"))
}

// The names of the tank's toys, sorted. This picks each in turn.
pub fn toy_names(tab: BrowserTab) -> List<Text> {
  var names = List<Text>()
  loop {
    tab.press("n")
    name = picked(tab)
    if name == "No toy is picked" or names.has(name) { return names.sorted() }
    names.push(name)
  }
}

pub fn count_marbles(tab: BrowserTab) -> Int {
  toy_names(tab).count(name => name.starts_with("Marble"))
}

pub fn titles(tab: BrowserTab) -> List<Text> { tab.texts(css("[role=tab]")) }

pub fn own_titles(tab: BrowserTab) -> List<Text> { titles(tab)[8..].list() }

pub fn selected_title(tab: BrowserTab) -> Text {
  tab.texts(css("[role=tab][aria-selected=true]")).join("")
}

pub fn starred(tab: BrowserTab) -> List<Text> { tab.texts(css("[role=tab]:has(.star)")) }

// Reading the picture.

pub fn color_at(tab: BrowserTab, x: Int, y: Int) -> TestColor {
  (left, top) = pixel(tab, x, y)
  tab.color_at(css("canvas"), left, top)
}

// Looks for the coral of the eel's chin.
pub fn is_head_at(tab: BrowserTab, x: Int, y: Int) -> Bool {
  (left, top) = pixel(tab, x, y)
  box = tab.bounding_box(css("canvas"))
  chin = top + 21.0 * max(box.width, box.height) / 960.0
  tab.color_at(css("canvas"), left, chin) == TestColor { r: 255, g: 138, b: 107, a: 255 }
}

// Whether each of the trick's bulbs has its whiskers' beads painted where they began.
pub fn has_first_angles(tab: BrowserTab, trick: Trick) -> Bool {
  wait(200ms)
  trick.layout().all(:bulb).all(bulb => {
    bead = bulb.ends().1
    color = color_at(tab, bead.x.round().to_int_clamped(), bead.y.round().to_int_clamped())
    color == TestColor { r: 255, g: 217, b: 160, a: 255 }
  })
}

// Reading what's saved.

pub fn saved_tank(tab: BrowserTab, room: Room) -> Layout {
  text = tab.stored(:local, "eel-party-tank-{room.key()}") else ""
  snapshot.read_back(text, room) else panic("no tank is saved")
}

// A pointer is placed only to about a pixel.
pub fn has_marble_at(layout: Layout, x: Int, y: Int) -> Bool {
  layout.all(:marble).any(marble => marble.center.distance_to(point(F64(x), F64(y))) < 1.0)
}

// Playing the six tricks.

// A star adds to a tab's label.
pub fn go_to(tab: BrowserTab, title: Str) { tab.click(css("[role=tab]", text: title)) }

pub fn expect_a_win(tab: BrowserTab) {
  expect becomes_true(3s, () => tab.is_visible("You did it!"))
}

// Marbles 5 and 4 close the channel in Marble dam, so that a tickle wins it.
pub fn dam_the_channel(tab: BrowserTab) {
  begin_the_dam(tab)
  finish_the_dam(tab)
}

pub fn begin_the_dam(tab: BrowserTab) { drag(tab, (640, 450), (570, 25)) }

pub fn finish_the_dam(tab: BrowserTab) { drag(tab, (560, 470), (570, 85)) }

pub fn win_the_dam(tab: BrowserTab) {
  dam_the_channel(tab)
  tab.click("Tickle")
  expect_a_win(tab)
}

// Each of these bulbs starts across the current.
pub fn win_the_twist(tab: BrowserTab) {
  for color in ["Lemon", "Rose", "Mint"] {
    tab.click("{color} bulb")
    for _ in 0..8 { tab.click("Turn left") }
  }

  tab.click("Tickle")
  expect_a_win(tab)
}

// Making and keeping a trick.

// Undo is then on offer, and would bring back a Workshop that has just a spoon.
pub fn copy_the_dam(tab: BrowserTab) {
  for button in ["Workshop", "Add a spoon", "Marble dam", "Copy to Workshop"] { tab.click(button) }
}

// Leaves a tied eel in the Workshop, and a swiveling Lemon bulb with a sun, which is picked.
pub fn make_the_lone_lemon(tab: BrowserTab) {
  tab.click("Twist")
  tab.click("Copy to Workshop")
  for color in ["Rose", "Mint"] {
    tab.click("{color} bulb")
    tab.click("Take it out")
  }

  tab.click("Lemon bulb")
}

// Drags Lemon's bead until it lies along the current, and spends one pulse.
pub fn win_by_the_bead(tab: BrowserTab) {
  drag(tab, (480, 198), (540, 160))
  tab.click("Tickle")
  expect_a_win(tab)
}

// Turns the Lemon bulb along the current. It tickles the eel only if there's no spark to spare.
pub fn win_the_lone_lemon(tab: BrowserTab) {
  for _ in 0..8 { tab.click("Turn left") }
  for _ in 0..20 {
    if not status(tab).lower_ascii().contains("spark") { tab.press("t") }
    wait(600ms)
    if tab.is_visible("You did it!") { break }
  }

  expect tab.is_visible("You did it!")
}

// The Workshop has to hold the lone Lemon.
pub fn win_a_try(tab: BrowserTab) {
  tab.click("Workshop")
  tab.click("Try it")
  win_the_lone_lemon(tab)
}

pub fn keep_as(tab: BrowserTab, name: Str) {
  if tab.count(css("dialog")) == 0 { tab.click("Keep it") }
  tab.type(css("dialog input"), name)
  tab.click("Keep")
}
