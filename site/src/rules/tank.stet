// The whole tank: what's in it, the eel's battery, and the field that they make.
import ./battery { Battery, Percent, Pulses, capacity }
import ./eel { Eel }
import ./field { Field, Microvolts }
import ./glow { Decivolts, Reading }
import ./hand { Grip, longest_strain }
import ./jostle
import ./layout { Layout, circuit_of, is_under_marble, is_under_spoon, tank_grid }
import ./material { conductance }
import ./plane { Point }
import ./swim { swim }
import ./toy { Toy }
import ./wake { Wake }

// A tickled eel squirms for this many milliseconds.
const wriggle_length = 1100

// Things move in steps of at most this many milliseconds, however slow the screen is.
const longest_step = 20

const microvolts_in_a_tenth = 100_000

pub type Tank {
  pub readonly layout: Layout,
  pub grip: Grip? = none,
  pub is_swimming: Bool = false,
  // For someone who has asked for less motion, a tickled eel doesn't squirm.
  pub readonly is_calm: Bool = false,
  pub readonly wake: Wake,
  pub readonly battery: Battery,
  pub readonly field: Field,
  pub readonly seconds: F64,
}
  claim @field.circuit.grid == tank_grid
  // While the eel sparks, the field is that of the tank as it lies now, wriggle and all.
  claim if @battery.spark_left > 0 {
    @field.circuit == circuit_of(squirming(@layout.eel, @battery, @seconds, @is_calm), @layout.toys)
  }

pub fn Tank.new(take layout: Layout, pulses: Pulses = capacity) -> Tank {
  claim result.battery == Battery(pulses: pulses)

  Tank {
    layout,
    wake: Wake(layout.eel),
    battery: Battery(pulses: pulses),
    field: Field.still(tank_grid),
    seconds: 0.0,
  }
}

// How a tank would be under a full spark, with the eel still. It's for judging, and is never shown.
pub fn Tank.imagined(take layout: Layout) -> Tank {
  claim identical(result.layout, layout) and result.is_calm and result.battery.strength() == 100

  var battery = Battery(), field = Field.still(tank_grid)
  battery.tickle()
  update(edit field, layout, battery, 0.0, true)
  Tank { wake: Wake(layout.eel), layout, is_calm: true, battery, field, seconds: 0.0 }
}

// It's still the same eel, so this is no way round a nap.
pub fn Tank.rearrange(edit self, take layout: Layout) {
  claim @battery == old @battery and identical(@layout, layout)

  @layout = layout
  @grip = none
  @is_swimming = false
  @wake = Wake(squirming(@layout.eel, @battery, @seconds, @is_calm))
  update(edit @field, @layout, @battery, @seconds, @is_calm)
}

// Adds, moves or takes out things between two frames. The current is reshaped at once.
pub fn Tank.adjust(edit self, change: fn(edit Layout)) {
  claim @battery == old @battery

  change(edit @layout)
  update(edit @field, @layout, @battery, @seconds, @is_calm)
}

pub fn Tank.set_calm(edit self, is_calm: Bool) {
  claim @battery == old @battery and @is_calm == is_calm

  if is_calm == @is_calm { return }
  @is_calm = is_calm
  update(edit @field, @layout, @battery, @seconds, @is_calm)
}

// Returns false if the eel is empty.
pub fn Tank.tickle(edit self) -> ignorable Bool {
  claim result == (old @battery.pulses > 0)
  claim if result {
    @battery.pulses == old @battery.pulses - 1 and @battery.strength() == 100
  }

  claim if result { @battery.spark_left == old @battery.spark_left + 6000 }

  claim if not result { identical(self, old self) }

  if not @battery.tickle() { return false }
  update(edit @field, @layout, @battery, @seconds, @is_calm)
  true
}

pub fn Tank.is_dragging(self) -> Bool { @grip is some(grip) and grip.is_drag(@layout) }

// A drag that begins during the fade brings the spark back at once, since a quick one may be over
// before the next frame.
pub fn Tank.move_hand(edit self, at: Point) {
  claim if @is_dragging() and (old @battery).is_due(0) {
    @battery.pulses == old @battery.pulses - 1
      and @battery.spark_left == old @battery.spark_left + 6000
  } else {
    @battery == old @battery
  }

  claim @battery.since_tickle == old @battery.since_tickle and identical(@layout, old @layout)

  if edit @grip is some(grip) {
    grip.hand = at
    grip.has_moved = true
  }

  if @is_dragging() { @battery.keep_going(0) }
}

// Only then can anything that's tied be moved.
spec fn Tank.is_in_makers_hand(self) -> Bool { @layout.is_draft and @grip is not none }

spec fn Tank.has_hand_moved(self) -> Bool { @grip is some(grip) and grip.has_moved }

// Brings what's held as near to the hand as it will come, at once.
pub fn Tank.catch_up(edit self) {
  claim @battery == old @battery
  claim old @has_hand_moved() or identical(@layout, old @layout)
  claim old @is_in_makers_hand() or @layout.keeps_ties_of(old @layout)

  if @grip is none { return }
  for _ in 0..longest_strain / longest_step {
    invariant old @is_in_makers_hand() or @layout.keeps_ties_of(old @layout)

    if edit @grip is some(grip) { grip.pull(edit @layout, longest_step) }
  }

  update(edit @field, @layout, @battery, @seconds, @is_calm)
}

// What was held catches up with the hand first, so a quick flick isn't lost between two frames.
pub fn Tank.let_go(edit self) -> Grip? {
  claim @battery == old @battery
  claim old @is_in_makers_hand() or @layout.keeps_ties_of(old @layout)

  // The end of a tap moves nothing.
  claim old @has_hand_moved() or identical(@layout, old @layout)

  @catch_up()
  @grip.take()
}

// Moves everything on by this many milliseconds. A drag keeps the spark going.
pub fn Tank.advance(edit self, time: Size) {
  // A drag changes nothing in the dark, before the fade, or for an empty eel.
  claim old @is_dragging() and (old @battery).is_due(time) or @battery == (old @battery).after(time)
  claim if old @is_dragging() and (old @battery).is_due(time) and time > 0 {
    @battery.is_kept_from(old @battery, time)
  }

  // A drag never starts a spark, or sets the eel squirming.
  claim if old @battery.spark_left == 0 { @battery.spark_left == 0 }
  claim @battery.since_tickle >= old @battery.since_tickle
  claim old @is_in_makers_hand() or @layout.keeps_ties_of(old @layout)

  is_dragging = @is_dragging()
  var left = time
  while left > 0 {
    invariant (@grip is none) == (old @grip is none)
    invariant 0 <= left <= time and @battery.since_tickle >= old @battery.since_tickle
    invariant if is_dragging and (old @battery).is_due(time - left) and left < time {
      @battery.is_kept_from(old @battery, time - left)
    } else {
      @battery == (old @battery).after(time - left)
    }

    invariant old @is_in_makers_hand() or @layout.keeps_ties_of(old @layout)

    step = min(left, longest_step)
    seconds = F64(step) / 1000.0
    if is_dragging { @battery.keep_going(step) }
    @battery.wait(step)
    @seconds += seconds
    if edit @grip is some(grip) { grip.pull(edit @layout, step) }
    if @is_swimming and is_free_to_swim(@layout, @battery, @grip) {
      swim(edit @layout.eel, @seconds, seconds)
    }

    @wake.stir(squirming(@layout.eel, @battery, @seconds, @is_calm), seconds)
    move_toys(edit @layout, @grip, @wake, @seconds, seconds)
    left -= step
  }

  update(edit @field, @layout, @battery, @seconds, @is_calm)
}

// These helpers run while the field is behind, so they take the tank's parts and not the tank.

fn is_free_to_swim(layout: Layout, battery: Battery, grip: Grip?) -> Bool {
  not layout.is_eel_tied and battery.mood() != :napping and grip?.part is not some(:joint(_))
}

// A toy that's held is lifted clear of everything else, and loses its speed.
fn move_toys(edit layout: Layout, grip: Grip?, wake: Wake, clock: F64, seconds: F64) {
  claim layout.keeps_ties_of(old layout)

  for i in 0..layout.toys.size {
    if layout.toys[i].tether != :loose { continue }
    if grip is some(held) and held.part.toy() == layout.toys[i].id() {
      layout.toys[i].come_to_rest()
      continue
    }

    if layout.toys[i].kind == :bulb { jostle.float(edit layout.toys[i], wake, clock, seconds) }
    jostle.bump(edit layout.toys, i, layout.eel)
  }
}

// Nothing reads the field between sparks, so it isn't solved then.
fn update(edit field: Field, layout: Layout, battery: Battery, clock: F64, is_calm: Bool) {
  if battery.spark_left == 0 { return }
  field.follow(circuit_of(squirming(layout.eel, battery, clock, is_calm), layout.toys))
}

fn giggle_of(battery: Battery) -> F64 { max(0.0, 1.0 - F64(battery.since_tickle) / wriggle_length) }

fn squirming(eel: Eel, battery: Battery, clock: F64, is_calm: Bool) -> Eel {
  if is_calm { return eel }
  giggle = giggle_of(battery)
  eel.wriggled(44.0 * giggle * (1.0 - giggle), clock * 20.0)
}

// How hard the eel is laughing, from 1 as it's tickled down to 0.
pub fn Tank.giggle(self) -> F64 { giggle_of(@battery) }

// The eel as it lies just now, with any wriggle.
pub fn Tank.eel(self) -> Eel {
  claim if @battery.spark_left > 0 { @field.circuit == circuit_of(result, @layout.toys) }
  claim if @is_calm { identical(result, @layout.eel) }

  squirming(@layout.eel, @battery, @seconds, @is_calm)
}

pub fn Tank.voltage_at(self, at: Point) -> Decivolts {
  // It's the spark's share of the field's voltage there, to the nearest tenth of a volt.
  claim (result * 100_000 * 100 - @field.microvolts_at(at) * @battery.strength()).abs()
    <= 50_000 * 100

  if @battery.spark_left == 0 { return 0 }
  weakened(@field.microvolts_at(at), @battery.strength())
}

// Halves round away from zero, so that the head's side and the tail's are treated alike.
fn weakened(full: Microvolts, strength: Percent) -> Decivolts {
  tenths = (full.abs() * strength / 100 + microvolts_in_a_tenth / 2) / microvolts_in_a_tenth
  if full < 0 { -tenths } else { tenths }
}

pub fn Tank.reading(self, bulb: Toy) -> Reading {
  claim result.first == @voltage_at(bulb.ends().0) and result.second == @voltage_at(bulb.ends().1)

  // There's no light without a spark, and so none that a pulse hasn't paid for.
  claim if @battery.spark_left == 0 { result.glow() == 0 }

  // Nor does a bulb go on blazing as the spark ends: no whisker gets more than its share of 60 V.
  claim result.difference() <= 12 * @battery.strength()

  (first, second) = bulb.ends()
  Reading { first: @voltage_at(first), second: @voltage_at(second) }
}

// Whatever has been done to the tank, no current enters or leaves the place where a marble is now.
pub proof fn current_goes_around_marbles(tank: Tank, cell: Int, other: Int) {
  require tank.battery.spark_left > 0, tank.layout.toys.all(toy => toy.is_in_range())
  require circuit_of(tank.eel(), tank.layout.toys) returns _
  require 0 <= cell < tank_grid.size(), 0 <= other < tank_grid.size()
  require any toy in tank.layout.toys { is_under_marble(cell, toy) }
  claim tank.field.current(cell, other) == 0 and tank.field.current(other, cell) == 0
}

// Where spoons are now, a volt drives 300 times the current that it does in water.
pub proof fn current_favors_spoons(tank: Tank, from: Int, to: Int) {
  require tank.battery.spark_left > 0, tank.layout.toys.all(toy => toy.is_in_range())
  require circuit_of(tank.eel(), tank.layout.toys) returns _
  require 0 <= from < tank_grid.size(), 0 <= to < tank_grid.size()
  require any toy in tank.layout.toys { is_under_spoon(from, toy) }
  require any toy in tank.layout.toys { is_under_spoon(to, toy) }
  require every toy in tank.layout.toys {
    not is_under_marble(from, toy) and not is_under_marble(to, toy)
  }

  spec in_water =
    conductance(:water, :water) * (tank.field.voltages[from] - tank.field.voltages[to])
  claim tank.field.current(from, to) == 300 * in_water
}
