import ./helpers { lone_lemon }

fn after(kept: [OwnTrick], typed: Str) -> OwnTrick {
  titles = kept.map(trick => trick.name) + [Text("Twist")]
  OwnTrick.after(kept, titles, "id", typed, Start.of(lone_lemon()))
}

fn kept_as(names: [Str]) -> List<OwnTrick> {
  var kept = List<OwnTrick>()
  for name in names { kept.push(after(kept, name)) }
  kept
}

test "a name is trimmed, and then has up to 20 characters" {
  expect after([], "  the hat  ").name == "the hat"
  for character in ["W", "é", "e\u{301}", "🐍", "🇳🇴"] {
    expect after([], "\u{a0}{character.repeat(20)} ").name == character.repeat(20)
    expect after([], character.repeat(21)) fails Refusal.name_too_long
  }
}

test "a blank name becomes the lowest My trick that's free" {
  for blank in ["", "   ", "\u{3000}", "\u{200b} "] { expect after([], blank).name == "My trick 1" }
  expect after(kept_as(["MY TRICK 1", "My trick 3"]), "").name == "My trick 2"
  expect after(kept_as(["My trick 2", ""]), "").name == "My trick 3"
}

test "a name that's already a tab's is refused, whatever its case" {
  kept = kept_as(["Émile", ""])
  for name in [" twist", "éMILE", "E\u{301}mile", "MY TRICK 1"] {
    expect after(kept, name) fails Refusal.name_taken
  }

  expect after(kept, "Emile").name == "Emile"
}

test "there's room for eight, and a new trick goes last, even after one is deleted" {
  var kept = kept_as(["", "", "", "", "", "", "", ""])
  expect after(kept, "Nine") fails Refusal.no_room
  _ = kept.remove(1)
  last = after(kept, "")
  expect last.name == "My trick 2" and last.order > kept[6].order
}
