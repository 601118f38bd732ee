import ./hand { Part }
import ./helpers { lone_lemon, moved_grip, place_of }
import ./judge { Attempt }
import ./toy { Tether, Wish }
import ./tricks { Trick }

fn flaw_of(draft: Layout) -> Flaw? {
  _ = Start.of(draft) catch flaw { return flaw }
  none
}

test "each of the six tricks is a fair start, and free play has no wish" {
  for trick in Trick.all[1..] {
    expect Start.of(Layout { ..trick.layout(), is_draft: true }).layout == trick.layout()
  }

  expect flaw_of(Trick.party.layout()) == :no_wish
}

test "a start is refused just when a real tickle of a calm eel would win it" {
  set_time_limit(120s)
  var draft = lone_lemon()
  draft.toys[0].wish = each(Wish.all)
  for degrees in 0..180 by 5 {
    draft.turn(draft.toys[0].id(), F64(degrees).to_radians())
    var tank = Tank(draft), attempt = Attempt()
    tank.set_calm(true)
    tank.tickle()
    tank.advance(1000)
    attempt.watch(tank, 1000)
    expect flaw_of(draft) == if attempt.is_won() { some(Flaw.already_granted) } else { none }
  }
}

test "the card counts the suns and the moons" {
  expect Start.of(lone_lemon()).task() == "1 bulb wants to shine."
  expect Start.of(Trick.lullaby.layout()).task() == "3 bulbs want to stay dark."
  expect Start.of(Trick.finale.layout()).task()
    == "4 bulbs want to shine. 1 bulb wants to stay dark."
}

test "however a trick is made and played, what's tied stays put, and the tank stays sound" (
  made: [(Tether, u8, u8); 8],
  is_eel_tied: Bool,
  pulls: [(u8, u8, u8); 6],
) {
  set_time_limit(120s)
  var layout = Layout { ..Trick.finale.layout(), is_eel_tied, is_draft: true }
  for i, (tether, x, y) in made {
    layout.move(layout.toys[i].id(), place_of(x, y))
    layout.set_tether(layout.toys[i].id(), tether)
  }

  layout.is_draft = false
  var tank = Tank(layout)
  for (which, x, y) in pulls {
    id = layout.toys[which % 8].id()
    part = [Part.joint(which % 27), :middle(id), :end(id, false)][which % 3]
    tank.grip = moved_grip(part, place_of(x, y))
    tank.advance(200)
    _ = tank.let_go()
    expect tank.layout.is_sound() and (tank.layout.eel == layout.eel or not is_eel_tied)
    for i, toy in layout.toys {
      if toy.tether == :swivels { expect tank.layout.toys[i].center == toy.center }
      if toy.tether == :tied { expect tank.layout.toys[i] == toy }
    }
  }
}
