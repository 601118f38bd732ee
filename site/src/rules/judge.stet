// Decides when a trick has been done.
import ./battery { Percent }
import ./tank { Tank }
import ./toy { Toy, Wish }

pub const bright_enough = 60
pub const dark_enough = 10

// Every wish has to hold for this many milliseconds together, so a lucky flicker doesn't count.
pub const hold_length = 1000

table is_granted(wish: Wish, glow: Percent) -> Bool {
  :bright | _ => glow >= bright_enough
  :dark   | _ => glow <= dark_enough
}

// Only a spark at full strength counts. Otherwise a sleepy bulb could be pleased by doing nothing.
pub fn is_happy(tank: Tank, bulb: Toy) -> Bool {
  claim if result { tank.battery.strength() == 100 }
  claim if tank.battery.strength() == 100 {
    result
      == (bulb.wish == :bright and tank.reading(bulb).glow() >= 60
        or bulb.wish == :dark and tank.reading(bulb).glow() <= 10)
  }

  wish = bulb.wish else return false
  tank.battery.strength() == 100 and is_granted(wish, tank.reading(bulb).glow())
}

pub fn wishers(tank: Tank) -> List<Toy> { tank.layout.toys.filter(toy => toy.wish is not none) }

// `held` is how long every wish has been granted, and `won_at` is a time on the tank's clock.
pub type Attempt { pub readonly held: Int = 0, pub readonly won_at: F64? = none }
  claim 0 <= @held <= hold_length
  claim (@won_at is not none) == (@held == hold_length)

pub fn Attempt.new() -> Attempt {
  claim result.held == 0

  Attempt {}
}

pub fn Attempt.is_won(self) -> Bool {
  claim result == (@held >= 1000)

  @held == hold_length
}

// Counts this many milliseconds in which the tank was as it is. A trick that's won stays won.
pub fn Attempt.watch(edit self, tank: Tank, time: Size) {
  spec toys = tank.layout.toys
  spec has_wishes = any toy in toys { toy.wish is not none }
  spec are_granted = every toy in toys { toy.wish is none or is_happy(tank, toy) }
  claim @is_won() == (old @is_won() or has_wishes and are_granted and old @held + time >= 1000)
  claim if not @is_won() {
    @held == if has_wishes and are_granted { old @held + time } else { 0 }
  }

  // Nobody wins by leaving the eel alone, or by waiting for its spark to fade.
  claim if @held > old @held { tank.battery.strength() == 100 }

  if @is_won() { return }
  bulbs = wishers(tank)
  are_all_happy = not bulbs.is_empty() and bulbs.all(bulb => is_happy(tank, bulb))
  @held = if are_all_happy { min(@held + time, hold_length) } else { 0 }
  if @held == hold_length { @won_at = tank.seconds }
}
