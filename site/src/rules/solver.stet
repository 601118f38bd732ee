// Finds the voltages at which as much current leaves each cell as enters it.
//
// That's one linear equation for each cell. They're solved by conjugate gradients, with a modified
// incomplete Cholesky factor as the preconditioner, which copes well with metal beside water.
import math
import ./circuit { Circuit }
import ./shelter { blend_sheltered }

// The search ends when a typical cell has no more current than this unaccounted for. A volt between
// two cells of water drives a current of 100.
const tolerance = 0.005

// A tank takes under a hundred rounds from cold, so this only guards against a frame that never
// ends.
const most_rounds = 500

// Every cell leaks a trace of current to zero volts. Without that, glass and any water that it
// walls in would have no single answer.
const leak = 1e-6

// Each list has an item for each cell, and a spare row of zeros at both ends, so that every cell
// has four neighbors. `east` and `south` are a cell's links to two of them.
data Equations {
  columns: Int,
  east: List<F64>,
  south: List<F64>,
  total: List<F64>,
  supply: List<F64>,
}

// `guess` has a voltage for each cell. The nearer it is, the sooner this ends.
export fn solve(circuit: Circuit, guess: [F64]) -> List<F64> {
  equations = equations_of(circuit)
  spare = List.filled(equations.columns, 0.0)
  var volts = spare + guess + spare
  equations.improve(edit volts)
  var answer = volts[spare.size..spare.size + guess.size].list()
  blend_sheltered(circuit, edit answer)
  answer
}

fn equations_of(circuit: Circuit) -> Equations {
  (columns, size) = (circuit.grid.columns, circuit.grid.size())
  length = size + 2 * columns
  var east = List.filled(length, 0.0), south = List.filled(length, 0.0)
  var total = List.filled(length, 0.0), supply = List.filled(length, 0.0)
  for cell in 0..size {
    at = cell + columns
    if (cell + 1) % columns != 0 { east[at] = F64(circuit.link(cell, cell + 1)) }
    if cell + columns < size { south[at] = F64(circuit.link(cell, cell + columns)) }
    total[at] = east[at] + east[at - 1] + south[at] + south[at - columns] + leak
  }

  for contact in circuit.contacts {
    total[contact.cell + columns] += F64(contact.conductance)
    supply[contact.cell + columns] += F64(contact.conductance * contact.volts)
  }

  Equations { columns, east, south, total, supply }
}

fn Equations.improve(self, edit volts: [F64]) {
  size = volts.size
  var outflow = List.filled(size, 0.0), hint = List.filled(size, 0.0)
  var direction = List.filled(size, 0.0)
  @find_outflow(volts, edit outflow)
  var imbalance = List.filled_by(size, at => @supply[at] - outflow[at])
  pivots = @pivots()
  var last_progress = F64.infinity()
  for _ in 0..most_rounds {
    if math.dot(imbalance, imbalance) < tolerance * tolerance * F64(size) { return }
    @precondition(pivots, imbalance, edit hint)
    progress = math.dot(hint, imbalance)
    carried = progress / last_progress
    for at in 0..size { direction[at] = hint[at] + carried * direction[at] }
    @find_outflow(direction, edit outflow)
    stride = progress / math.dot(direction, outflow)
    for at in 0..size {
      volts[at] += stride * direction[at]
      imbalance[at] -= stride * outflow[at]
    }

    last_progress = progress
  }
}

// The current that these voltages would drive out of each cell.
fn Equations.find_outflow(self, volts: [F64], edit outflow: [F64]) {
  for at in @columns..volts.size - @columns {
    outflow[at] = @total[at] * volts[at]
      - @east[at] * volts[at + 1]
      - @east[at - 1] * volts[at - 1]
      - @south[at] * volts[at + @columns]
      - @south[at - @columns] * volts[at - @columns]
  }
}

// One over each diagonal entry of the incomplete factor.
fn Equations.pivots(self) -> List<F64> {
  // Most of what the factor leaves out is moved to its diagonal. All of it would be unstable.
  moved = 0.999
  var pivots = List.filled(@total.size, 0.0)
  for at in @columns..@total.size - @columns {
    (west, north) = (at - 1, at - @columns)
    entry = @total[at]
      - @east[west] * (@east[west] + moved * @south[west]) * pivots[west]
      - @south[north] * (@south[north] + moved * @east[north]) * pivots[north]
    pivots[at] = 1.0 / (if entry > 0.001 * @total[at] { entry } else { @total[at] })
  }

  pivots
}

// Guesses the change of voltages that would cancel `imbalance`, by a sweep each way.
fn Equations.precondition(self, pivots: [F64], imbalance: [F64], edit hint: [F64]) {
  // Each cell waits for the one before it, so that's kept at hand, and used as late as possible.
  var last = 0.0
  for at in @columns..hint.size - @columns {
    from_north = (imbalance[at] + @south[at - @columns] * hint[at - @columns]) * pivots[at]
    last = from_north + @east[at - 1] * pivots[at] * last
    hint[at] = last
  }

  for at in reverse @columns..hint.size - @columns {
    from_south = hint[at] + @south[at] * pivots[at] * hint[at + @columns]
    last = from_south + @east[at] * pivots[at] * last
    hint[at] = last
  }
}
