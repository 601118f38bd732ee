import ./eel { tail_joint }
import ./hand
import ./judge { Attempt }
import ./plane { Point }
import ./tank { Tank }
import ./toy { ToyId }

// Drags as a person would, in a straight line that takes half a second.
fn drag(edit tank: Tank, from: Point, to: Point) {
  tank.grip = hand.grab(tank.layout, from)
  for step in 1..=25 {
    tank.move_hand(from + (to - from) * F64(step) / 25.0)
    tank.advance(20)
  }

  _ = tank.let_go()
}

fn find(tank: Tank, kind: Kind, number: Int) -> Toy {
  tank.layout.find(ToyId { kind, number }) else panic("there's no such toy")
}

fn carry(edit tank: Tank, kind: Kind, number: Int, x: F64, y: F64) {
  center = find(tank, kind, number).center
  drag(edit tank, center, point(x, y))
}

fn turn(edit tank: Tank, kind: Kind, number: Int, degrees: F64) {
  turned = find(tank, kind, number)
  drag(edit tank, turned.ends().1, Toy { ..turned, angle: degrees.to_radians() }.ends().1)
}

fn bend(edit tank: Tank, joint: Int, x: F64, y: F64) {
  place = tank.layout.eel.joints[joint]
  drag(edit tank, place, point(x, y))
}

fn solve(edit tank: Tank, trick: Trick) {
  match trick {
    :party => return
    :twist => for i, degrees in [0.0, 55.0, -60.0] { turn(edit tank, :bulb, i, degrees) }
    :lullaby => for i, degrees in [-53.0, 85.0, 57.0] { turn(edit tank, :bulb, i, degrees) }
    :hug => {
      bend(edit tank, 0, 760.0, 170.0)
      bend(edit tank, tail_joint, 500.0, 430.0)
      bend(edit tank, tail_joint, 760.0, 430.0)
    }
    :bridge => for i, (x, y, degrees) in [
      (400.0, 180.0, 10.0), (560.0, 225.0, 20.0), (400.0, 420.0, -10.0), (560.0, 375.0, -20.0),
    ] {
      carry(edit tank, :spoon, i, x, y)
      turn(edit tank, :spoon, i, degrees)
    }
    :dam => for i, y in [25.0, 85.0] { carry(edit tank, :marble, i, 570.0, y) }
    :finale => {
      bend(edit tank, 0, 680.0, 300.0)
      bend(edit tank, tail_joint, 280.0, 300.0)
      carry(edit tank, :spoon, 0, 480.0, 110.0)
    }
  }
}

// Tickles the eel, and watches the whole spark.
fn is_won(take tank: Tank) -> Bool {
  var attempt = Attempt()
  tank.tickle()
  for _ in 0..30 {
    tank.advance(250)
    attempt.watch(tank, 250)
  }

  attempt.is_won()
}

test "a tickle alone wins no trick, and each can be won by hand" {
  set_time_limit(120s)
  for trick in Trick.all {
    var tank = Tank(trick.layout())
    expect not is_won(tank)
    solve(edit tank, trick)
    expect is_won(tank) == (trick != :party)
  }
}

// Presses the arrow keys, first across and then down, with a frame after each press.
fn steer(edit tank: Tank, part: hand.Part, across: Int, down: Int) {
  for (presses, way) in [(across, point(10.0, 0.0)), (down, point(0.0, 10.0))] {
    step = if presses < 0 { -way } else { way }
    for _ in 0..presses.abs() {
      tank.adjust((edit layout) => match part {
        :joint(joint) => layout.pull_eel(joint, layout.eel.joints[joint] + step, 10.0)
        :middle(id) | :end(id, _) => if layout.find(id) is some(toy) {
          layout.move(id, toy.center + step)
        }
      })

      tank.advance(33)
    }
  }
}

fn middle(kind: Kind, number: Int) -> hand.Part { :middle(ToyId { kind, number }) }

// The keys turn things five degrees at a time, and can't lift a marble over the eel.
fn solve_by_keys(edit tank: Tank, trick: Trick) {
  match trick {
    :party | :twist => solve(edit tank, trick)
    :lullaby => for i, degrees in [-55.0, 85.0, 55.0] { turn(edit tank, :bulb, i, degrees) }
    :hug => {
      steer(edit tank, :joint(0), 24, -13)
      steer(edit tank, :joint(tail_joint), 0, 18)
      steer(edit tank, :joint(tail_joint), 40, 0)
    }
    :bridge => for i, (across, up, degrees) in [
      (25, 36, 10.0), (19, 32, 20.0), (-19, 13, -10.0), (-25, 17, -20.0),
    ] {
      steer(edit tank, middle(:spoon, i), across, -up)
      turn(edit tank, :spoon, i, degrees)
    }
    :dam => for (number, across, up) in [(4, 14, 43), (3, 22, 39)] {
      steer(edit tank, middle(:marble, number), across, -up)
      steer(edit tank, middle(:marble, number), -21, 0)
    }
    :finale => {
      steer(edit tank, :joint(0), 0, -23)
      steer(edit tank, :joint(0), 19, 0)
      steer(edit tank, :joint(tail_joint), 0, -11)
      steer(edit tank, middle(:spoon, 0), -34, -38)
    }
  }
}

test "each trick can be won in the steps that the keys take" {
  set_time_limit(120s)
  trick = each(Trick.all[1..])
  var tank = Tank(trick.layout())
  solve_by_keys(edit tank, trick)
  expect is_won(tank)
}

test "the wishes have to hold for a whole second together" {
  var tank = Tank(Trick.twist.layout()), attempt = Attempt()
  solve(edit tank, :twist)
  quiet = copy tank
  tank.tickle()
  attempt.watch(tank, 900)
  attempt.watch(quiet, 10)
  attempt.watch(tank, 999)
  expect not attempt.is_won()
  attempt.watch(tank, 1)
  attempt.watch(quiet, 10)
  expect attempt.is_won()
}

test "what's tied stays where it is, however it's pulled" {
  var tank = Tank(Trick.dam.layout())
  bend(edit tank, 0, 800.0, 300.0)
  carry(edit tank, :bulb, 0, 100.0, 100.0)
  turn(edit tank, :bulb, 0, 90.0)
  expect tank.layout == Trick.dam.layout()

  tank.rearrange(Trick.twist.layout())
  carry(edit tank, :bulb, 0, 100.0, 100.0)
  expect tank.layout == Trick.twist.layout()
}

test "an eel that's tied up doesn't swim" {
  var tank = Tank(Trick.twist.layout())
  tank.is_swimming = true
  tank.advance(500)
  expect tank.layout == Trick.twist.layout()
}

test "a spoon can be taken back from under a tied bulb" {
  var tank = Tank(Trick.finale.layout())
  carry(edit tank, :spoon, 0, 480.0, 110.0)
  carry(edit tank, :spoon, 0, 200.0, 80.0)
  expect find(tank, :spoon, 0).center == point(200.0, 80.0)
}

test "a spoon can be taken back from under a tied eel, by the edge that shows" {
  var tank = Tank(Trick.bridge.layout())
  carry(edit tank, :spoon, 0, 500.0, 300.0)
  turn(edit tank, :spoon, 0, 90.0)
  carry(edit tank, :spoon, 0, 160.0, 300.0)
  drag(edit tank, point(141.0, 232.0), point(441.0, 232.0))
  expect find(tank, :spoon, 0).center.distance_to(point(460.0, 300.0)) < 0.001
}
