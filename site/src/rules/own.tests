import ./helpers { lone_lemon }

fn after(kept: [OwnTrick], typed: Str) -> OwnTrick {
  titles = kept.map(trick => trick.name) + [Text("Twist")]
  OwnTrick.after(kept, titles, "id", typed, Start.of(lone_lemon()))
}

fn kept_as(names: [Str]) -> List<OwnTrick> {
  var kept = List<OwnTrick>()
  for name in names { kept.push(after(kept, name)) }
  kept
}

test "a name is trimmed, and then has up to 20 characters" {
  expect after([], "  the hat  ").name == "the hat"
  for character in ["W", "é", "e\u{301}", "🐍", "🇳🇴"] {
    expect after([], "\u{a0}{character.repeat(20)} ").name == character.repeat(20)
    expect after([], character.repeat(21)) fails Refusal.name_too_long
  }
}

test "a blank name becomes the lowest My trick that's free" {
  for blank in ["", "   ", "\u{3000}", "\u{200b} "] { expect after([], blank).name == "My trick 1" }
  expect after(kept_as(["MY TRICK 1", "My trick 3"]), "").name == "My trick 2"
  expect after(kept_as(["My trick 2", ""]), "").name == "My trick 3"
}

test "a name that's already a tab's is refused, whatever its case" {
  kept = kept_as(["Émile", ""])
  for name in [" twist", "éMILE", "E\u{301}mile", "MY TRICK 1"] {
    expect after(kept, name) fails Refusal.name_taken
  }

  expect after(kept, "Emile").name == "Emile"
}

test "there's room for eight, and a new trick goes last, even after one is deleted" {
  var kept = kept_as(["", "", "", "", "", "", "", ""])
  expect after(kept, "Nine") fails Refusal.no_room
  _ = kept.remove(1)
  last = after(kept, "")
  expect last.name == "My trick 2" and last.order > kept[6].order
}

// Each mark shows as itself, though some look much alike. The last is a Cyrillic a.
type Mark = Int where 0 <= it < 6
const marks: List<Text> = ["a", "á", "b", "-", "ａ", "\u{430}"]

const spaces: List<Text> = [" ", "  ", "\u{a0}", " \u{200b} ", "\u{3000} "]

const unseen: List<Text> = [
  "",
  "",
  "\u{200b}",
  "\u{ad}",
  "\u{2060}\u{feff}",
  "\u{200d}",
  "\u{202e}",
]

// Types the marks in any case, with any spaces where there's a gap, and unseen characters anywhere.
fn typed_as(reading: [(Mark, Bool)], habits: [u8]) -> Text {
  var typed = ""
  for i, (mark, has_gap_after) in reading {
    habit = Int(habits[i])
    typed.add(unseen[habit % unseen.size])
    typed.add(if habit % 2 == 0 { marks[mark] } else { unicode.upper(marks[mark]) })
    if has_gap_after { typed.add(spaces[habit % spaces.size]) }
    typed.add(unseen[habit / 7 % unseen.size])
  }

  typed
}

test "a name is taken just when it reads the same as a tab's, however each was typed" (
  reading: [(Mark, Bool); 3],
  change: (Mark, Bool)?,
  habits: [[u8; 3]; 2],
) {
  other = [reading[0], change else reading[1], reading[2]]
  expect is_taken(typed_as(other, habits[1]), [typed_as(reading, habits[0])]) == (other == reading)
}
