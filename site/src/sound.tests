import test_tabs { wait }
import ./helpers { open_page, reload, win_the_dam }
import ./rules/toy { Kind }

type Listener {}

Listener is Speaker {
  fn play(self, _tone: Tone) {}
  fn silence(self) {}
}

with test_tabs, Speaker = Listener {}

const giggle_notes: List<Int> = [19, 24, 21, 26]
const snore_notes: List<Int> = [-5, -10]
const fanfare_notes: List<Int> = [12, 16, 19, 24, 19, 24, 28]

// What has been played since the last time that this was asked.
type Ear { heard: Int = 0 }

fn Ear.tones(edit self) -> List<Tone> {
  tones = Speaker.play.calls.map(call => call.args.tone)
  tones[replace(edit @heard, tones.size)..].list()
}

fn Ear.notes(edit self) -> List<Int> { @tones().map(tone => tone.note) }

test "the page is silent until a tickle, and an empty eel snores in place of a giggle" {
  set_time_limit(120s)
  var ear = Ear {}
  tab = open_page()

  // No bulb in this trick is bright enough to ring.
  tab.click("Hug")
  wait(500ms)
  expect ear.notes().is_empty()
  for _ in 0..5 {
    tab.click("Tickle")
    expect ear.notes() == giggle_notes
  }

  tab.press("t")
  expect ear.notes() == snore_notes
}

test "bulbs that flare ring their own notes one after another, and once for each spark" {
  set_time_limit(120s)
  var ear = Ear {}
  tab = open_page()
  tab.click("Marble dam")
  for _ in 0..2 {
    tab.click("Tickle")
    wait(6200ms)
    tones = ear.tones()
    expect tones.map(tone => tone.note) == giggle_notes + [12, 16]
    expect tones[4].delay < tones[5].delay
  }
}

test "a trick's fanfare plays once, as it's won" {
  set_time_limit(120s)
  var ear = Ear {}
  tab = open_page()
  tab.click("Marble dam")
  win_the_dam(tab)
  notes = ear.notes()
  expect notes[notes.size - 7..] == fanfare_notes
  wait(1s)
  expect ear.notes().is_empty()
}

test "with the sound off nothing plays, even after a reload, until it's turned on again" {
  set_time_limit(120s)
  var ear = Ear {}
  tab = open_page()
  tab.click("Turn the sound off")
  reload(tab)
  tab.click("Marble dam")
  win_the_dam(tab)
  for _ in 0..5 { tab.press("t") }
  expect ear.notes().is_empty()
  tab.click("Turn the sound on")
  tab.press("t")
  expect ear.notes() == snore_notes
}

test "however the sound is turned off, whatever was playing stops, and only then" {
  set_time_limit(120s)
  tab = open_page()
  tab.click("Tickle")
  wait(200ms)
  expect Speaker.play.calls.size > 4 and Speaker.silence.calls.is_empty()
  match each("this tab", "another tab") {
    "this tab" => tab.click("Turn the sound off")
    else => tab.store(:local, "eel-party-sound", `{"is_muted":true}`)
  }

  expect tab.is_visible("Turn the sound on") and Speaker.silence.calls.size == 1
}

// Otherwise two bulbs couldn't be told apart by ear, or might clash.
expect Set.of(bulb_notes).size == Kind.bulb.most
expect bulb_notes.all(note => note % 12 is 0 | 2 | 4 | 7 | 9)
