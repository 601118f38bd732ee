import ./hand { Grip, Part }
import ./helpers { straight, toy_at }
import ./layout { Layout }
import ./plane { Point, point }
import ./tank { Tank }
import ./toy { Kind, Tether, Toy }

const marble = toy_at(:marble, 100.0, 500.0)

fn tank_with_a_marble() -> Tank { Tank(Layout { eel: straight(), toys: [marble] }) }

fn press_marble(edit tank: Tank) {
  tank.grip = Grip { part: :middle(marble.id()), hand: marble.center, offset: Point {} }
}

fn drag_marble(edit tank: Tank) {
  press_marble(edit tank)
  tank.move_hand(point(120.0, 500.0))
}

test "a drag spends each pulse as the fade is due, with no dip or squirm, and then the eel rests" {
  set_time_limit(120s)
  frame = each(8, 25, 100)
  var tank = tank_with_a_marble()
  tank.tickle()
  tank.advance(2000)
  drag_marble(edit tank)
  for now in 2000 + frame..=29_200 by frame {
    tank.advance(frame)
    expect tank.battery.strength() == 100 and tank.giggle() == 0.0 and tank.eel() == straight()
    expect tank.battery.pulses == 4 - [5200, 11_200, 17_200, 23_200].count(due => now > due)
  }

  tank.advance(400)
  expect tank.battery.strength() == 50
  tank.advance(5399)
  expect tank.battery.mood() == :napping
  tank.advance(1)
  expect tank.battery.pulses == 5
  tank.advance(1000)
  expect tank.is_dragging() and tank.battery.mood() == :ready and tank.battery.pulses == 5
}

test "a drag that's over before the next frame revives a fading spark, and no other" {
  (time, left, pulses) = each((5200, 800, 4), (5201, 6799, 3), (5999, 6001, 3), (6000, 0, 4))
  var tank = tank_with_a_marble()
  tank.tickle()
  tank.advance(time)
  drag_marble(edit tank)
  _ = tank.let_go()
  expect tank.battery.spark_left == left and tank.battery.pulses == pulses
}

test "a pull is a drag just when it can move something" {
  (kind, tether) = each(
    (Kind.bulb, Tether.loose),
    (Kind.bulb, Tether.swivels),
    (Kind.bulb, Tether.tied),
    (Kind.spoon, Tether.loose),
    (Kind.spoon, Tether.tied),
  )
  toy = Toy { ..toy_at(kind, 480.0, 100.0), tether }
  is_draft = each(true, false)
  first = Layout { eel: straight(), toys: [toy], is_eel_tied: tether == :tied, is_draft }
  for part in [Part.joint(0), :joint(13), :middle(toy.id()), :end(toy.id(), false)] {
    var tank = Tank(first)
    tank.grip = Grip { part, hand: Point {}, offset: Point {} }
    expect not tank.is_dragging()
    tank.move_hand(point(600.0, 200.0))
    tank.catch_up()
    expect tank.is_dragging() == (tank.layout != first)
  }
}

test "a drag ends when it's let go, its toy is taken out, or the tank is laid out again" {
  var tank = tank_with_a_marble()
  tank.tickle()
  drag_marble(edit tank)
  expect tank.is_dragging()
  match each("let go", "taken out", "laid out") {
    "let go" => _ = tank.let_go()
    "taken out" => tank.adjust((edit layout) => layout.remove(marble.id()))
    else => tank.rearrange(copy tank.layout)
  }

  tank.move_hand(point(140.0, 500.0))
  tank.advance(6000)
  expect tank.battery.mood() == :ready and tank.battery.pulses == 4
}

type Pause = Int where 0 <= it <= 7000
type Step = tickle | press | drag | let_go

// The eel as a child would count it, a millisecond at a time.
data Count { pulses: Int = 5, spark: Int = 0, napped: Int = 0, is_dragging: Bool = false }

fn Count.spend(edit self) {
  if @pulses == 0 { return }
  @pulses -= 1
  @spark += 6000
}

fn Count.tick(edit self) {
  if @spark > 0 {
    @spark -= 1
    if @is_dragging and @spark < 800 { @spend() }
  } else if @pulses == 0 {
    @napped += 1
    if @napped == 5000 { self = Count { is_dragging: @is_dragging } }
  }
}

test "whatever the hand does, the spark and the pulses are as a child would count them" (
  steps: [(Step, Pause); 8],
) {
  set_time_limit(300s)
  var tank = tank_with_a_marble(), count = Count {}
  tank.set_calm(true)
  for (step, pause) in [(Step.tickle, Pause(0))] + steps.list() {
    match step {
      :tickle => {
        tank.tickle()
        count.spend()
      }
      :press => press_marble(edit tank)
      :drag => {
        drag_marble(edit tank)
        if 0 < count.spark < 800 { count.spend() }
      }
      :let_go => _ = tank.let_go()
    }

    if step != :tickle { count.is_dragging = step == :drag }
    tank.advance(pause)
    for _ in 0..pause { count.tick() }
    expect tank.battery.pulses == count.pulses and tank.battery.spark_left == count.spark
  }
}
