// The tricks that a child has made and kept.
import unicode
import ./start { Start }

pub const most_tricks = 8
pub const longest_name = 20

// No id is used twice, so a new trick can't get a deleted one's star or tank. Tabs go by `order`.
pub data OwnTrick { id: Text, name: Text, order: Int, start: Start }

pub type Refusal = no_room | name_too_long | name_taken | cant_save

pub fn Refusal.reason(self) -> Text {
  match self {
    :no_room => "There’s room for only {most_tricks} tricks of your own. Delete one first."
    :name_too_long => "That’s too long. A name can have up to {longest_name} characters."
    :name_taken => "A tab already has that name. Try another."
    :cant_save => "This browser can’t save, so your trick can’t be kept."
  }
}

// A trick to follow those that are kept. `titles` are those of all the tabs.
pub fn OwnTrick.after(
  kept: [OwnTrick],
  titles: [Text],
  id: Str,
  typed: Str,
  start: Start,
) -> OwnTrick {
  claim if succeeds { kept.size < 8 and identical(result.start, start) }
  claim if succeeds {
    every other in kept { other.order < result.order }
  }

  claim if succeeds {
    every title in titles { as_read(title) != as_read(result.name) }
  }

  if kept.size >= most_tricks { fail Refusal.no_room }
  order = (kept.map(trick => trick.order).max() else 0) + 1
  OwnTrick { id, name: name_from(typed, titles), order, start }
}

fn name_from(typed: Str, titles: [Text]) -> Text {
  if is_blank(typed) { return first_free_name(titles) }
  name = unicode.trim(typed)
  if not is_name(name) { fail Refusal.name_too_long }
  if is_taken(name, titles) { fail Refusal.name_taken }
  name
}

fn first_free_name(titles: [Text]) -> Text {
  var number = 1
  loop {
    name = "My trick {number}"
    if not is_taken(name, titles) { return name }
    number += 1
  }
}

fn is_taken(name: Str, titles: [Text]) -> Bool {
  titles.any(title => as_read(title) == as_read(name))
}

// A name without its case, the lengths of its runs of spaces, or the characters that show nothing.
fn as_read(name: Str) -> Text {
  shown = unicode.split_where(name, unicode.is_default_ignorable).join("")
  unicode.name_key(unicode.words(shown).join(" "))
}

// Characters are counted as they're seen, so a flag or an accented letter is one.
pub fn is_name(text: Str) -> Bool {
  not is_blank(text) and unicode.grapheme_count(text) <= longest_name
}

fn is_blank(text: Str) -> Bool { as_read(text).is_empty() }
