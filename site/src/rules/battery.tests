fn emptied() -> Battery {
  var battery = Battery()
  for _ in 0..5 { battery.tickle() }
  battery
}

test "five tickles spend five pulses, and the sixth is refused" {
  var battery = Battery()
  for left in [4, 3, 2, 1, 0] { expect battery.tickle() and battery.pulses == left }
  expect not battery.tickle()
}

test "a spark holds, fades and ends" {
  var battery = Battery()
  expect battery.strength() == 0 and battery.mood() == :ready
  battery.tickle()
  battery.wait(5200)
  expect battery.strength() == 100 and battery.mood() == :sparking
  battery.wait(400)
  expect battery.strength() == 50
  battery.wait(400)
  expect battery.strength() == 0 and battery.mood() == :ready
}

test "an empty eel finishes its spark, naps for five seconds and wakes up full" {
  var battery = emptied()
  battery.wait(6000)
  expect battery.mood() == :napping
  battery.wait(4999)
  expect not battery.tickle()
  battery.wait(1)
  expect battery.mood() == :ready and battery.pulses == 5
}
