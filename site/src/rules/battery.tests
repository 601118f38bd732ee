fn emptied() -> Battery {
  var battery = Battery()
  for _ in 0..5 { battery.tickle() }
  battery
}

test "five tickles spend five pulses, and the sixth is refused" {
  var battery = Battery()
  for left in [4, 3, 2, 1, 0] { expect battery.tickle() and battery.pulses == left }
  expect not battery.tickle()
}

test "a spark holds, fades and ends" {
  var battery = Battery()
  expect battery.strength() == 0 and battery.mood() == :ready
  battery.tickle()
  battery.wait(5200)
  expect battery.strength() == 100 and battery.mood() == :sparking
  battery.wait(400)
  expect battery.strength() == 50
  battery.wait(400)
  expect battery.strength() == 0 and battery.mood() == :ready
}

test "a tickle during a spark adds six seconds, only the end fades, and nothing recharges" {
  var battery = Battery()
  battery.tickle()
  battery.wait(2000)
  battery.tickle()
  for _ in 0..90 {
    battery.wait(100)
    expect battery.strength() == 100 and battery.pulses == 3
  }

  battery.wait(600)
  expect battery.strength() == 50
  battery.wait(400)
  expect battery.mood() == :ready
  battery.wait(60_000)
  expect battery.pulses == 3
}

test "a tickle during the fade brings back the full strength, and wastes none of the spark" {
  var battery = Battery()
  battery.tickle()
  battery.wait(5900)
  battery.tickle()
  expect battery.strength() == 100 and battery.spark_left == 6100
}

test "an empty eel finishes its thirty seconds, naps for five seconds and wakes up full" {
  var battery = emptied()
  expect not battery.tickle()
  battery.wait(29_999)
  expect battery.mood() == :sparking
  battery.wait(1)
  expect battery.mood() == :napping
  battery.wait(4999)
  expect not battery.tickle()
  battery.wait(1)
  expect battery.mood() == :ready and battery.pulses == 5
}
