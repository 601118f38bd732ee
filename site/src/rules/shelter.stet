// The places that the eel's current can't reach: glass, skin, and any water that they cut off.
import ./circuit { Circuit }

// The blending ends when no patch is further than this many volts from the mean around it. Until
// then, the voltages lean the way that the sweeps go.
const tolerance = 1e-5

// A patch is moved this many times as far as the mean, which settles them all much sooner.
const overshoot = 1.7

// A heap of marbles takes a few hundred, so this only guards against a frame that never ends.
const most_sweeps = 5000

// Cells that share one voltage: a cell of glass or skin, or a whole pool of walled-in water.
data Patch { cells: List<Int>, shore: List<Int> }

// No current sets the voltage in a sheltered place. There it's the mean of what's around it, as in
// a real insulator, so a whisker that brushes over one doesn't jump.
pub fn blend_sheltered(circuit: Circuit, edit volts: [F64]) {
  var is_flooded = List.filled(volts.size, false)
  flood_from_poles(circuit, edit volts, edit is_flooded)

  // With glass over both of the eel's ends, nothing gives any place a voltage.
  if not is_flooded.has(true) { return volts.fill(0.0) }
  patches = patches_of(circuit, edit is_flooded)
  give_first_voltages(patches, edit volts)
  settle(patches, edit volts)
}

// Works inward from the water that the poles touch. Each patch starts at the mean of as much of its
// shore as has a voltage by then, and one that has no such shore waits for the next sweep.
fn give_first_voltages(patches: [Patch], edit volts: [F64]) {
  var has_voltage = List.filled(volts.size, true)
  for patch in patches {
    for cell in patch.cells { has_voltage[cell] = false }
  }

  while patches.any(patch => not has_voltage[patch.cells[0]]) {
    for patch in patches {
      if has_voltage[patch.cells[0]] { continue }
      shore = patch.shore.filter(cell => has_voltage[cell])
      if shore.is_empty() { continue }
      mean = mean_of(shore, volts)
      for cell in patch.cells {
        volts[cell] = mean
        has_voltage[cell] = true
      }
    }
  }
}

// Moves each patch toward the mean of its whole shore, until they're all there.
fn settle(patches: [Patch], edit volts: [F64]) {
  for _ in 0..most_sweeps {
    var is_settled = true
    for patch in patches {
      (before, mean) = (volts[patch.cells[0]], mean_of(patch.shore, volts))
      if not before.is_near(mean, tolerance) { is_settled = false }
      for cell in patch.cells { volts[cell] = before + overshoot * (mean - before) }
    }

    if is_settled { return }
  }
}

fn mean_of(cells: [Int], volts: [F64]) -> F64 {
  var sum = 0.0
  for cell in cells { sum += volts[cell] }
  sum / F64(cells.size)
}

// Floods all that the poles touch. Water that touches only one of them carries no current, so it
// gets exactly that pole's voltage. The solver leaves a trace of slope there, which would be drawn.
fn flood_from_poles(circuit: Circuit, edit volts: [F64], edit is_flooded: [Bool]) {
  poles = circuit.contacts.filter(contact => contact.conductance > 0)
  for pole in poles {
    pool = flood(circuit, pole.cell, edit is_flooded)
    if poles.any(other => other.volts != pole.volts and pool.cells.has(other.cell)) { continue }
    for cell in pool.cells { volts[cell] = F64(pole.volts) }
  }
}

// Each cell of glass or skin, and each pool that isn't flooded yet.
fn patches_of(circuit: Circuit, edit is_flooded: [Bool]) -> List<Patch> {
  var patches = List<Patch>()
  for cell, material in circuit.materials {
    if material.conductivity == 0 {
      patches.push(Patch { cells: [cell], shore: circuit.grid.neighbors(cell) })
    } else if not is_flooded[cell] {
      patches.push(flood(circuit, cell, edit is_flooded))
    }
  }

  patches
}

// Floods all the water and metal that current can reach from `start`. Its shore is the glass and
// the skin that stop it.
fn flood(circuit: Circuit, start: Int, edit is_flooded: [Bool]) -> Patch {
  var patch = Patch { cells: [], shore: [] }, waiting: List<Int> = [start]
  while waiting.pop() is some(cell) {
    if circuit.materials[cell].conductivity == 0 {
      patch.shore.push(cell)
    } else if not is_flooded[cell] {
      is_flooded[cell] = true
      patch.cells.push(cell)
      circuit.grid.add_neighbors(cell, edit waiting)
    }
  }

  patch
}
