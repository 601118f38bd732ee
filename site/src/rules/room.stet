// What can be open: free play or one of the six tricks, the Workshop, a try of its tank, or a trick
// of the child's own.
import ./layout { Layout }
import ./own { OwnTrick }
import ./start { Start }
import ./tricks { Trick, lesson_of, level_eel, task_of }

pub type Room = given(Trick) | workshop | trial(Start) | own(OwnTrick)

pub const free_play = Room.given(:party)

pub fn tabs_with(kept: [OwnTrick]) -> List<Room> {
  Trick.all.map(trick => Room.given(trick)) + [Room.workshop] + kept.map(trick => Room.own(trick))
}

// A try takes place in the Workshop's tab.
pub fn Room.tab(self) -> Room {
  if self is :trial(_) { :workshop } else { self }
}

// Whether its tank and its star outlast the visit. A try leaves nothing behind, so the next one
// begins from its own start, and the Workshop stays as it was.
pub fn Room.is_remembered(self) -> Bool { self is not :trial(_) }

// What its tank and its star are kept under. No two tabs share one, and a try shares none with a
// tab.
pub fn Room.key(self) -> Text {
  match self {
    :given(trick) => trick.name
    :workshop => "workshop"
    :trial(_) => "try"
    :own(trick) => "own-{trick.id}"
  }
}

pub fn Room.title(self) -> Text {
  match self {
    :given(trick) => trick.title
    :workshop => "Workshop"
    :trial(_) => "Your try"
    :own(trick) => trick.name
  }
}

pub fn Room.task(self) -> Text {
  match self {
    :given(trick) => task_of(trick)
    :workshop =>
      "Make a trick for a friend. Pick a bulb, give it a wish, and tie down what must stay put."
    :trial(start) => "{start.task()} Win it to keep it."
    :own(trick) => trick.start.task()
  }
}

pub fn Room.lesson(self) -> Text {
  match self {
    :given(trick) => lesson_of(trick)
    :workshop => ""
    :trial(_) => "Your trick can be done, so it’s ready for a friend."
    :own(_) => "Every bulb got its wish."
  }
}

// Such a room can be won, and has no toy box.
pub fn Room.has_goal(self) -> Bool { self != free_play and self != :workshop }

// How its tank begins.
pub fn Room.layout(self) -> Layout {
  claim result.is_draft == (self is :workshop)
  claim if self is :own(trick) { identical(result, trick.start.layout) }

  match self {
    :given(trick) => trick.layout()
    :workshop => Layout { eel: level_eel(), is_draft: true }
    :trial(start) => start.layout
    :own(trick) => trick.start.layout
  }
}

// The next tab that has a goal, or else free play.
pub fn Room.next(self, tabs: [Room]) -> Room {
  at = tabs.find(self) else return free_play
  tabs[at + 1..].first_where(room => room.has_goal()) else free_play
}
