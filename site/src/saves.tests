import random
import test_tabs { BrowserTab, css, open_blank_tab, wait }
import ./helpers {
  count_marbles, drag, frame_rate, glows, go_to, has_first_angles, hold, is_head_at, keep_as,
  make_the_lone_lemon, open_page, own_titles, phone, pick_at, reload, saved_tank, selected_title,
  starred, status, toy_names, win_by_the_bead, win_the_dam, win_the_twist,
}
import ./rules/plane { point }
import ./rules/tricks { Trick }

with test_tabs

test "a reload opens the trick that was open, and every tank is as it was left" {
  set_time_limit(120s)
  tab = open_page()
  tab.click("Add a marble")
  tab.click("Spoon bridge")
  drag(tab, (150, 545), (400, 180))
  tab.click("Twist")
  tab.click("Spoon bridge")
  expect pick_at(tab, 400, 180) == "Spoon 1"
  reload(tab)
  expect selected_title(tab) == "Spoon bridge"
  expect pick_at(tab, 150, 545) == "Lemon bulb" and pick_at(tab, 400, 180) == "Spoon 1"
  tab.click("Free play")
  expect count_marbles(tab) == 3
  tab.click("Lullaby")
  reload(tab)
  expect tab.attribute("Voltage", "aria-pressed") == "true"
}

test "on a phone, the tab of the trick that a reload opens is in sight" {
  set_time_limit(120s)
  tab = open_page(device: phone)
  tab.click("Finale")
  reload(tab)
  box = tab.bounding_box(css("[role=tab][aria-selected=true]"))
  expect selected_title(tab) == "Finale" and box.x >= 0.0 and box.x + box.width <= 390.0
}

// A browser that's killed gives no warning, so this looks before the page is left.
test "each way of changing the tank is saved at once" {
  set_time_limit(120s)
  tab = open_page()
  drag(tab, (620, 460), (700, 500))
  expect saved_tank(tab, free_play).toys[8].center.distance_to(point(700.0, 500.0)) < 1.0
  for change in ["up", "e", "Turn left", "Take it out", "Add a spoon", "Start over"] {
    before = saved_tank(tab, free_play).all(:spoon)
    if change.size <= 2 { tab.press(change) } else { tab.click(change) }
    expect saved_tank(tab, free_play).all(:spoon) != before
  }

  expect saved_tank(tab, free_play) == Trick.party.layout()
}

test "an eel comes back as it was bent, even if it was still in the hand" {
  set_time_limit(120s)
  tab = open_page()
  hold(tab, (660, 290), (500, 330))
  wait(300ms)
  if each("held", "let go") == "let go" { tab.pointer_up() }
  reload(tab)
  wait(300ms)
  expect is_head_at(tab, 500, 330)
}

test "an eel that swam off comes back where it had got to, with Swim off" {
  set_time_limit(120s)
  tab = open_page()
  tab.click("Swim")
  wait(2s)
  reload(tab)
  wait(1s)
  head = saved_tank(tab, free_play).eel.head()
  expect head.distance_to(point(660.0, 290.0)) > 50.0 and not tab.is_checked("Swim")
  expect is_head_at(tab, head.x.round().to_int_clamped(), head.y.round().to_int_clamped())
}

test "a trick that was just won starts afresh after a reload, and keeps its star" {
  set_time_limit(120s)
  tab = open_page()
  tab.click("Twist")
  win_the_twist(tab)
  expect tab.stored(:local, "eel-party-tank-twist") == snapshot.write(Trick.twist.layout())
  if each("played on", "left alone") == "played on" { tab.click("Turn left") }
  reload(tab)
  expect has_first_angles(tab, :twist) and tab.has_text(css(".trick"), "These bulbs want to shine")
  expect starred(tab) == ["Twist"]
}

test "open tabs play apart, and a reload takes the tanks that each saved last" {
  set_time_limit(120s)
  (first, second) = (open_page(), open_page())
  first.click("Add a marble")
  first.click("Tickle")
  expect count_marbles(second) == 2 and status(second) == "5 pulses left."

  // Passing through a tank that it hasn't changed, the second doesn't save over the first's.
  second.click("Spoon bridge")
  drag(second, (150, 545), (400, 180))
  first.click("Spoon bridge")
  expect pick_at(first, 150, 545) == "Spoon 1"
  reload(first)
  expect pick_at(first, 400, 180) == "Spoon 1" and status(first) == "4 pulses left."
  first.click("Free play")
  expect count_marbles(first) == 3

  second.click("Free play")
  second.click("Add a bulb")
  reload(first)
  expect count_marbles(first) == 2 and first.count(css(".lamp")) == 9
}

fn all_stored(tab: BrowserTab) -> List<(Text, Text?)> {
  tab.stored_keys(:local).map(key => (key, tab.stored(:local, key)))
}

test "a tab that nobody touches overwrites nothing, as it swims, wakes, hides or reloads" {
  set_time_limit(120s)
  busy = open_page()
  idle = open_page()
  if each("never touched", "left napping") == "left napping" {
    for _ in 0..5 { idle.click("Tickle") }
    reload(idle)
    idle.click("Swim")
  }

  busy.click("Add a marble")
  busy.click("Hug")
  busy.click("Tickle")
  saved = all_stored(busy)
  wait(6s)
  expect status(idle) == "5 pulses left."
  idle.hide()
  idle.show()
  reload(idle)
  expect all_stored(busy) == saved
    and selected_title(idle) == "Hug"
    and status(idle) == "4 pulses left."
}

test "a damaged tank starts afresh, and the other tanks, the pulses, stars and sound switch hold" {
  set_time_limit(120s)
  var hug = Trick.hug.layout(), party = Trick.party.layout()
  hug.pull_eel(0, point(540.0, 200.0), 500.0)
  hug.toys[0].center.x = 100.0
  _ = party.add(:marble)
  tab = open_blank_tab()
  tab.store(:local, "eel-party-tank-hug", each("\{oops", snapshot.write(hug)))
  tab.store(:local, "eel-party-tank-party", snapshot.write(party))
  tab.store(:local, "eel-party-game", `{"trick":"gone","pulses":2}`)
  tab.store(:local, "eel-party-tricks", `{"done":["dam"]}`)
  tab.store(:local, "eel-party-sound", `{"is_muted":true}`)
  tab.visit("/")
  tab.set_frame_rate(frame_rate)
  expect count_marbles(tab) == 3 and status(tab) == "2 pulses left."
  expect tab.is_visible("Turn the sound on")
  expect starred(tab) == ["Marble dam"]
  tab.click("Hug")
  expect has_first_angles(tab, :hug) and is_head_at(tab, 520, 300)
}

test "a count of pulses that no eel could have gives a new game" {
  set_time_limit(120s)
  tab = open_blank_tab()
  tab.store(:local, "eel-party-game", each("oops", `{"pulses":6}`, `{"pulses":-1}`))
  tab.visit("/")
  expect status(tab) == "5 pulses left." and selected_title(tab) == "Free play"
}

const cant_save = "This browser can’t save."

test "if the browser won't save, the page says so, play goes on, and saving does once it can" {
  set_time_limit(120s)
  tab = open_page()
  tab.set_storage_full(true)
  tab.click("Add a marble")
  tab.click("Tickle")
  tab.click("Twist")
  tab.click("Free play")
  expect count_marbles(tab) == 3 and status(tab) == "Sparking! 4 pulses left."
  expect tab.stored_keys(:local).is_empty() and tab.is_visible(cant_save)
  tab.set_storage_full(false)
  tab.click("Tickle")
  expect not tab.is_visible(cant_save)
  reload(tab)
  expect count_marbles(tab) == 3 and status(tab) == "3 pulses left."
}

test "the notice goes only once a tank that was left unsaved has been saved too" {
  set_time_limit(120s)
  tab = open_page()
  tab.set_storage_full(true)
  tab.click("Add a marble")
  tab.click("Twist")
  expect tab.is_visible(cant_save)
  tab.set_storage_full(false)
  tab.click("Turn left")
  expect not tab.is_visible(cant_save) and saved_tank(tab, free_play).all(:marble).size == 3
}

test "giving way to another tab's tank isn't a failure to save" {
  set_time_limit(120s)
  tab = open_page()
  tab.store(:local, "eel-party-tank-party", "another tab's")
  tab.click("Tickle")
  expect not tab.is_visible(cant_save)
    and tab.stored(:local, "eel-party-tank-party") == "another tab's"
}

// Chromium has room for this many characters, in all of a site's keys and values.
const quota = 5 * 1024 * 1024

// Unlike `set_storage_full`, this lets the page replace a text with one that's no longer.
fn fill_storage(tab: BrowserTab) {
  used = all_stored(tab).sum(((key, text)) => key.size + (text?.size else 0))
  tab.store(:local, "filler", "x".repeat(quota - used - "filler".size))
}

fn has_just_the_warning(tab: BrowserTab) -> Bool {
  tab.screen().lines().filter(line => line.contains("save")) == [cant_save]
}

test "with storage full, the warning outlasts a win, and goes once a tickle has saved the star" {
  set_time_limit(120s)
  tab = open_page(is_calm: true)
  tab.click("Marble dam")
  fill_storage(tab)
  win_the_dam(tab)
  wait(1s)
  expect has_just_the_warning(tab)
  tab.store(:local, "filler", none)
  tab.click("Tickle")
  expect not tab.screen().contains("save")
  reload(tab)
  expect starred(tab) == ["Marble dam"]
}

test "with storage full, the sound goes off with one warning, which leaves Tickle clear" {
  set_time_limit(120s)
  tab = open_page(device: phone.sized(320, 568), is_calm: true)
  tab.click("Twist")
  fill_storage(tab)
  tab.click("Turn the sound off")
  expect has_just_the_warning(tab) and tab.is_visible("Turn the sound on")
  expect not tab.bounding_box(css(".unsaved")).overlaps(tab.bounding_box(css(".tickler")))
}

// What a child would miss after a reload. The bulbs are the Workshop's.
data Belongings { stars: List<Text> = [], is_muted: Bool = false, bulbs: Int = 0, pulses: Int = 5 }

fn stored_belongings(tab: BrowserTab) -> Belongings {
  stars = tab.stored(:local, "eel-party-tricks") else ""
  workshop = snapshot.read_back(tab.stored(:local, "eel-party-tank-workshop") else "", :workshop)
  Belongings {
    stars: ["dam", "hug", "twist"].filter(key => stars.contains(key)).map(key => Text(key)),
    is_muted: tab.stored(:local, "eel-party-sound") == `{"is_muted":true}`,
    bulbs: workshop?.all(:bulb).size else 0,
    pulses: json.try_decode<Game>(tab.stored(:local, "eel-party-game") else "")?.pulses else 5,
  }
}

type Deed = win_dam | win_twist | switch_sound | add_bulb | tickle

fn do_deed(tab: BrowserTab, edit own: Belongings, deed: Deed) {
  match deed {
    :win_dam => {
      go_to(tab, "Marble dam")
      win_the_dam(tab)
      own.stars.push("dam")
    }
    :win_twist => {
      go_to(tab, "Twist")
      win_the_twist(tab)
      own.stars.push("twist")
    }
    :switch_sound => {
      tab.click(if own.is_muted { "Turn the sound on" } else { "Turn the sound off" })
      own.is_muted = not own.is_muted
    }
    :add_bulb => {
      tab.click("Workshop")
      tab.click("Add a bulb")
      own.bulbs += 1
    }
    :tickle => tab.click("Tickle")
  }

  own.stars.sort()
  own.pulses = tab.count(css(".pulses .stored"))
}

// A page is too slow for hundreds of generated runs, so this draws one for each first deed.
test "whatever the browser refuses, the page says so until a tickle or a drag has saved it all" {
  set_time_limit(300s)
  first = each(Deed.all)
  var own = Belongings {}, dice = random.new(u64(Int(first)))
  var rest = Deed.all.filter(deed => deed != first)
  dice.shuffle(edit rest)
  tab = open_page(is_calm: true)
  tab.click("Just lights")
  if first != :tickle { go_to(tab, "Marble dam") }

  // The child's change to the Workshop is later than this, and so has to replace it.
  tab.store(:local, "eel-party-tank-workshop", "another tab's")
  fill_storage(tab)
  for deed in [first] + rest {
    do_deed(tab, edit own, deed)
    expect stored_belongings(tab) != own and has_just_the_warning(tab)
  }

  tab.click("Free play")

  // Another tab is the first to use the room, and its star mustn't be lost either.
  tab.store(:local, "filler", none)
  tab.store(:local, "eel-party-tricks", `{"done":["hug"]}`)
  own.stars.insert(1, "hug")
  if Int(first) % 2 == 0 {
    do_deed(tab, edit own, :tickle)
  } else {
    drag(tab, (620, 460), (700, 500))
  }

  expect stored_belongings(tab) == own and not tab.screen().contains("save")
  expect starred(tab) == ["Twist", "Hug", "Marble dam"] and tab.is_visible("Turn the sound on")
}

test "a trick that's deleted while its star is unsaved leaves nothing behind, whichever tab did it" {
  set_time_limit(120s)
  tab = open_page(is_calm: true)
  make_the_lone_lemon(tab)
  tab.click("Try it")
  win_by_the_bead(tab)
  keep_as(tab, "Ann")
  fill_storage(tab)
  wait(600ms)
  win_by_the_bead(tab)
  expect starred(tab) == ["Ann"] and has_just_the_warning(tab)
  if each("this tab", "another tab") == "this tab" {
    for button in ["Delete", "Delete it"] { tab.click(button) }
  } else {
    for key in tab.stored_keys(:local) {
      if key.contains("own-") { tab.store(:local, key, none) }
    }
  }

  tab.store(:local, "filler", none)
  tab.press("t")
  expect not tab.is_visible(cant_save)
  reload(tab)
  expect own_titles(tab).is_empty()
  expect not tab.stored_keys(:local).any(key => key.contains("own-"))
  expect tab.stored(:local, "eel-party-tricks") == `{"done":[]}`
}

// Each line is a key and its text, just as an earlier version of the page left them. It had kept
// and won the lone Lemon as Ann, turned the sound off, and begun the dam.
const old_storage: [u8] = embed "old_storage.txt"

test "all that an earlier version of the page saved still opens" {
  set_time_limit(120s)
  tab = open_blank_tab()
  for line in old_storage.utf8_lossy().lines() {
    (key, text) = line.cut('=')
    tab.store(:local, key, text)
  }

  tab.set_reduced_motion(true)
  tab.visit("/")
  tab.set_frame_rate(frame_rate)
  expect selected_title(tab) == "Marble dam" and pick_at(tab, 570, 25) == "Marble 5"
  expect status(tab) == "3 pulses left." and tab.is_visible("Turn the sound on")
  expect starred(tab) == ["Ann"]
  go_to(tab, "Ann")
  tab.click("Tickle")
  expect glows(tab, "Lemon", 10)
  tab.click("Workshop")
  expect toy_names(tab) == ["Lemon bulb"] and tab.is_checked("Tie the eel")
  expect tab.texts(css(".workbench [aria-pressed=true]")) == ["Swivel", "Sun"]
}
