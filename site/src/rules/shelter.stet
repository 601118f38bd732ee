// The places that the eel's current can't reach: glass, skin, and any water that they cut off.
import ./circuit { Circuit }

// The blending ends when no patch is further than this many volts from the mean around it. Until
// then, the voltages lean the way that the sweeps go.
const tolerance = 1e-5

// A patch is moved this many times as far as the mean, which settles them all much sooner.
const overshoot = 1.7

// A heap of marbles takes a few hundred, so this only guards against a frame that never ends.
const most_sweeps = 5000

// Cells that share one voltage: a cell of glass or skin, or a whole pool of walled-in water.
data Patch { cells: List<Int>, shore: List<Int> }

// No current sets the voltage in a sheltered place. There it's the mean of what's around it, as in
// a real insulator, so a whisker that brushes over one doesn't jump.
pub fn blend_sheltered(circuit: Circuit, edit volts: [F64]) {
  var is_known = List.filled(volts.size, false)
  flood_from_poles(circuit, edit volts, edit is_known)
  patches = patches_of(circuit, is_known)
  for _ in 0..most_sweeps {
    var is_settled = true
    for patch in patches {
      var sum = 0.0, count = 0.0
      for neighbor in patch.shore {
        if not is_known[neighbor] { continue }
        sum += volts[neighbor]
        count += 1.0
      }

      // With glass over both of the eel's ends, no voltage is known anywhere.
      mean = if count > 0.0 { sum / count } else { 0.0 }
      (before, was_known) = (volts[patch.cells[0]], is_known[patch.cells[0]])
      if count > 0.0 and not (was_known and before.is_near(mean, tolerance)) { is_settled = false }
      after = if was_known { before + overshoot * (mean - before) } else { mean }
      for cell in patch.cells {
        volts[cell] = after
        is_known[cell] = count > 0.0
      }
    }

    if is_settled { return }
  }
}

// Marks all that the poles touch. Water that touches only one of them carries no current, so it
// gets exactly that pole's voltage. The solver leaves a trace of slope there, which would be drawn.
fn flood_from_poles(circuit: Circuit, edit volts: [F64], edit is_seen: [Bool]) {
  poles = circuit.contacts.filter(contact => contact.conductance > 0)
  for pole in poles {
    pool = flood(circuit, pole.cell, edit is_seen)
    if poles.any(other => other.volts != pole.volts and pool.cells.has(other.cell)) { continue }
    for cell in pool.cells { volts[cell] = F64(pole.volts) }
  }
}

fn patches_of(circuit: Circuit, is_reached: [Bool]) -> List<Patch> {
  var patches = List<Patch>(), is_seen = is_reached.list()
  for cell, material in circuit.materials {
    if material.conductivity == 0 {
      patches.push(Patch { cells: [cell], shore: circuit.grid.neighbors(cell) })
    } else if not is_seen[cell] {
      patches.push(flood(circuit, cell, edit is_seen))
    }
  }

  patches
}

// Marks all the water and metal that current can reach from `start`. Its shore is the glass and
// the skin that stop it.
fn flood(circuit: Circuit, start: Int, edit is_seen: [Bool]) -> Patch {
  var patch = Patch { cells: [], shore: [] }, waiting: List<Int> = [start]
  while waiting.pop() is some(cell) {
    if circuit.materials[cell].conductivity == 0 {
      patch.shore.push(cell)
    } else if not is_seen[cell] {
      is_seen[cell] = true
      patch.cells.push(cell)
      circuit.grid.add_neighbors(cell, edit waiting)
    }
  }

  patch
}
