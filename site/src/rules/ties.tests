import ./hand { Part }
import ./helpers { moved_grip, straight, toy_at }
import ./layout { Layout }
import ./plane { Point, point }
import ./tank { Tank }
import ./toy { Kind, Tether, Toy, ToyId, Wish }

const lemon = ToyId { kind: :bulb, number: 0 }

fn draft(toys: List<Toy>) -> Layout { Layout { eel: straight(), toys, is_draft: true } }

fn tied(kind: Kind, x: F64, y: F64) -> Toy { Toy { ..toy_at(kind, x, y), tether: :tied } }

fn pull(edit tank: Tank, part: Part, hand: Point) {
  tank.grip = moved_grip(part, hand)
  tank.advance(100)
  _ = tank.let_go()
}

test "a wish ties a floating bulb but lets one swivel, and floating removes it" {
  var layout = draft([toy_at(:bulb, 480.0, 100.0)])
  layout.set_wish(lemon, none)
  expect layout.toys[0].tether == :loose
  layout.set_wish(lemon, :dark)
  expect layout.toys[0].tether == :tied and layout.toys[0].wish == :dark
  layout.set_tether(lemon, :swivels)
  layout.set_wish(lemon, :bright)
  expect layout.toys[0].tether == :swivels and layout.toys[0].wish == :bright
  layout.set_tether(lemon, :loose)
  expect layout == draft([toy_at(:bulb, 480.0, 100.0)])
}

test "the maker can move and turn what's tied, and a player can't" {
  is_draft = each(true, false)
  toy = tied(each(Kind.all), 480.0, 100.0)
  first = Layout { ..draft([toy]), is_eel_tied: true, is_draft }
  for part in [Part.joint(0), :middle(toy.id()), :end(toy.id(), false)] {
    var tank = Tank(first)
    pull(edit tank, part, point(600.0, 200.0))
    turns_a_marble = toy.kind == :marble and part is :end(_, _)
    expect (tank.layout != first) == (is_draft and not turns_a_marble)
    expect (part.objection(first) is none) == is_draft
  }
}

test "in a draft, ties stop drift and shoving" {
  toys: List<Toy> = [tied(:bulb, 40.0, 40.0), tied(:marble, 480.0, 300.0)]
  var tank = Tank(draft(toys))
  pull(edit tank, :joint(13), point(480.0, 320.0))
  tank.advance(2000)
  expect tank.layout.toys == toys
}

test "a bulb that swivels by a wall has room for a whole turn, and stays on its peg" {
  place = point(each(0.0, 480.0, 960.0), each(0.0, 600.0))
  var layout = draft([toy_at(:bulb, 480.0, 100.0)])
  layout.move(lemon, place)
  layout.set_tether(lemon, :swivels)
  layout.is_draft = false
  peg = layout.toys[0].center
  for degrees in -180..180 by 15 {
    layout.turn(lemon, F64(degrees).to_radians())
    (first, second) = layout.toys[0].ends()
    expect layout.toys[0].center == peg and layout.is_sound()
    expect first == first.inside_tank(3.0) and second == second.inside_tank(3.0)
  }
}

test "the maker gets a tied bulb that lies on a spoon, and a player gets what isn't tied" {
  spoon = Toy { ..toy_at(:spoon, 480.0, 100.0), number: 1 }
  var layout = draft([tied(:spoon, 480.0, 100.0), spoon, tied(:bulb, 480.0, 100.0)])
  expect hand.grab(layout, spoon.center)?.part.toy() == lemon
  layout.is_draft = false
  expect hand.grab(layout, spoon.center)?.part.toy() == spoon.id()
  expect Part.middle(layout.toys[0].id()).objection(layout) == "That spoon is tied down!"
}
