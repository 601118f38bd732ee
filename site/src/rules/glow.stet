// How brightly a bulb glows, given the voltages at its two whiskers.
import ./battery { Percent }

// Voltages are whole tenths of a volt, so the figures that the page shows add up exactly.
pub type Decivolts = Int where -1000 <= it <= 1000

// Twelve volts between its whiskers light a bulb fully.
pub const full_difference = 120

pub data Reading { first: Decivolts = 0, second: Decivolts = 0 }

pub fn Reading.difference(self) -> Size {
  claim result == max(@first, @second) - min(@first, @second)

  (@first - @second).abs()
}

pub fn Reading.glow(self) -> Percent {
  claim (result == 0) == (@first == @second)
  claim if @difference() >= 120 { result == 100 }

  // Below that, the glow is the difference's share of twelve volts, to within one percent.
  claim if @difference() < 120 { (result * 120 - @difference() * 100).abs() < 120 }

  min(100, (@difference() * 100 + full_difference / 2) / full_difference)
}

// So neither the voltages themselves, nor which whisker has the higher one, can matter.
pub proof fn a_wider_difference_is_never_dimmer(narrow: Reading, wide: Reading) {
  claim if (narrow.first - narrow.second).abs() <= (wide.first - wide.second).abs() {
    narrow.glow() <= wide.glow()
  }
}

expect Reading { first: 480, second: 480 }.glow() == 0
expect Reading { first: 480, second: 420 }.glow() == 50
expect Reading { first: -15, second: 15 }.glow() == 25
expect Reading { first: -300, second: 300 }.glow() == 100
