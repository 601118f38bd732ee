// The voltage and the current all over the tank, while the eel sparks at full strength.
import ./circuit { Circuit, Grid, cell_size, pole_volts }
import ./plane { Point, point }
import ./solver

const microvolts_in_a_volt = 1_000_000
const highest = pole_volts * microvolts_in_a_volt

// Nothing in the tank can be above the eel's head or below its tail.
pub type Microvolts = Int where -highest <= it <= highest

pub type Field { pub readonly circuit: Circuit, pub readonly voltages: List<Microvolts> }
  claim @voltages.size == @circuit.materials.size

// A tank of plain water, with no eel in it.
pub fn Field.still(grid: Grid) -> Field {
  Field { circuit: Circuit.of_water(grid), voltages: List.filled(grid.size(), 0) }
}

// Solves for a new circuit, starting from the last answer, since little moves in one frame.
pub fn Field.follow(edit self, take circuit: Circuit) {
  require circuit.grid == @circuit.grid
  claim @circuit == circuit

  if circuit == @circuit { return }
  volts = solver.solve(circuit, @voltages.map(voltage => F64(voltage) / microvolts_in_a_volt))
  @voltages = List.filled_by(@voltages.size, cell => rounded(volts[cell]))
  @circuit = circuit
}

fn rounded(volts: F64) -> Microvolts {
  (volts * microvolts_in_a_volt).round().to_int_clamped(-highest, highest)
}

// The current from one cell to its neighbor, by Ohm's law.
pub fn Field.current(self, from: Int, to: Int) -> Int {
  require 0 <= from < @voltages.size, 0 <= to < @voltages.size
  spec source = @circuit.materials[from]
  spec target = @circuit.materials[to]

  // None ever enters glass or leaves it.
  claim if source == :glass or target == :glass { result == 0 }

  // In water and metal it runs from the higher voltage to the lower.
  claim if source is :water | :metal and target is :water | :metal {
    (result > 0) == (@voltages[from] > @voltages[to])
      and (result < 0) == (@voltages[from] < @voltages[to])
  }

  @circuit.link(from, to) * (@voltages[from] - @voltages[to])
}

pub fn Field.volts_of(self, cell: Int) -> F64 { F64(@voltages[cell]) / microvolts_in_a_volt }

// The voltage at any point, blended from the four cells around it.
pub fn Field.volts_at(self, at: Point) -> F64 {
  grid = @circuit.grid
  half = cell_size / 2.0
  across = (at.x - half).floor_mod(cell_size) / cell_size
  down = (at.y - half).floor_mod(cell_size) / cell_size
  var volts = 0.0
  for (x, x_share) in [(-half, 1.0 - across), (half, across)] {
    for (y, y_share) in [(-half, 1.0 - down), (half, down)] {
      volts += @volts_of(grid.cell_at(at + point(x, y))) * x_share * y_share
    }
  }

  volts
}

// The same, in whole numbers.
pub fn Field.microvolts_at(self, at: Point) -> Microvolts { rounded(@volts_at(at)) }
