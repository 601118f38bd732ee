// The free party, and six party tricks that each show off one of the tank's rules.
import math { pi }
import ./eel { Eel }
import ./layout { Layout }
import ./party { party }
import ./plane { point }
import ./toy { Kind, Tether, Toy, Wish }

pub table Trick | title: Str {
  party         | "Free play"
  twist         | "Twist"
  lullaby       | "Lullaby"
  hug           | "Hug"
  bridge        | "Spoon bridge"
  dam           | "Marble dam"
  finale        | "Finale"
}

pub table task_of(trick: Trick) -> Str {
  :party   => "Tickle the eel! Drag its head or its tail to bend it, and drag a whisker to turn a bulb."
  :twist   => "These bulbs want to shine. Tickle the eel, and drag their whiskers round until they do."
  :lullaby => "Three bulbs are sleepy. Turn each until both its whiskers touch the same voltage."
  :hug     => "These bulbs are tied down, far from the current. Bend the eel round to reach them."
  :bridge  => "The eel can’t reach this bulb. Lay spoons to carry its current there and back."
  :dam     => "Current is keeping a sleepy bulb awake. Dam its channel with marbles, and leave no gaps."
  :finale  => "Light four bulbs, but not the sleepy one. Psst: what does a spoon do under a bulb?"
}

pub table lesson_of(trick: Trick) -> Str {
  :party   => ""
  :twist   => "A bulb shines when it lies along the current, where its whiskers’ voltages differ most."
  :lullaby => "Even a high voltage won’t light a bulb, if both whiskers have it. Only a difference does."
  :hug     => "Current runs from the head to the tail, so it’s strongest in the gap between them."
  :bridge  => "Current favors metal. A spoon carries a voltage from end to end, and loses almost none."
  :dam     => "Current can’t get through glass. It goes around, and leaves calm water behind the dam."
  :finale  => "You bent the current just where you wanted it. Now that’s a party!"
}

pub fn Trick.layout(self) -> Layout {
  match self {
    :party => party()
    :twist => arranged(level_eel(), :tied, [
      bulb(:bright, :swivels, 480.0, 160.0, 90.0),
      bulb(:bright, :swivels, 290.0, 420.0, 150.0),
      bulb(:bright, :swivels, 680.0, 420.0, 20.0),
    ])
    :lullaby => arranged(level_eel(), :tied, [
      bulb(:dark, :swivels, 670.0, 180.0, 70.0),
      bulb(:dark, :swivels, 480.0, 430.0, 10.0),
      bulb(:dark, :swivels, 330.0, 170.0, -45.0),
    ])
    :hug => arranged(Eel.posed(point(520.0, 300.0), pi, wave: 0.6), :loose, [
      bulb(:bright, :tied, 680.0, 300.0, 90.0),
      bulb(:bright, :tied, 760.0, 300.0, 90.0),
      bulb(:bright, :tied, 840.0, 300.0, 90.0),
    ])
    :bridge => arranged(Eel.posed(point(280.0, 168.0), pi, curl: -pi), :tied, [
      bulb(:bright, :tied, 630.0, 300.0, 90.0),
      loose(:spoon, 150.0, 545.0),
      loose(:spoon, 370.0, 545.0),
      loose(:spoon, 590.0, 545.0),
      loose(:spoon, 810.0, 545.0),
    ])
    :dam => arranged(Eel.posed(point(688.0, 126.0), pi), :tied, [
      bulb(:dark, :tied, 480.0, 52.0, 0.0),
      bulb(:bright, :tied, 480.0, 270.0, 0.0),
      loose(:marble, 320.0, 450.0),
      loose(:marble, 400.0, 470.0),
      loose(:marble, 480.0, 450.0),
      loose(:marble, 560.0, 470.0),
      loose(:marble, 640.0, 450.0),
    ])
    :finale => arranged(Eel.posed(point(490.0, 530.0), pi, wave: 0.3), :loose, [
      bulb(:bright, :tied, 370.0, 200.0, -25.0),
      bulb(:bright, :tied, 590.0, 200.0, 25.0),
      bulb(:bright, :tied, 370.0, 400.0, 25.0),
      bulb(:bright, :tied, 590.0, 400.0, -25.0),
      bulb(:dark, :tied, 480.0, 110.0, 0.0),
      loose(:spoon, 820.0, 490.0),
      loose(:spoon, 820.0, 550.0),
      loose(:marble, 600.0, 530.0),
      loose(:marble, 670.0, 530.0),
    ])
  }
}

// It lies across the middle of the tank, with its head to the right.
pub fn level_eel() -> Eel { Eel.posed(point(683.0, 300.0), pi, wave: 0.3) }

fn bulb(wish: Wish, tether: Tether, x: F64, y: F64, degrees: F64) -> Toy {
  Toy { kind: :bulb, center: point(x, y), angle: degrees.to_radians(), tether, wish }
}

fn loose(kind: Kind, x: F64, y: F64) -> Toy { Toy { kind, center: point(x, y) } }

fn arranged(take eel: Eel, eel_tether: Tether, toys: [Toy]) -> Layout {
  var layout = Layout { eel, is_eel_tied: eel_tether == :tied }
  for toy in toys {
    layout.toys.push(Toy { ..toy, number: layout.all(toy.kind).size })
  }

  layout
}
