import math
import ./circuit { Contact }
import ./material { Material }
import ./plane { Capsule, disc }

fn solved(take circuit: Circuit) -> Field {
  var field = Field.still(circuit.grid)
  field.follow(circuit)
  field
}

// A tank of the real size, with the two poles level and 400 apart.
fn open_water() -> Circuit {
  var circuit = Circuit.of_water(Grid { columns: 120, rows: 75 })
  circuit.connect(disc(point(280.0, 300.0), 20.0), 60)
  circuit.connect(disc(point(680.0, 300.0), 20.0), -60)
  circuit
}

// The current that crosses the middle of the tank, between two heights.
fn crossing(field: Field, top: Int, bottom: Int) -> Int {
  var total = 0
  for row in top / 8..bottom / 8 { total += field.current(row * 120 + 59, row * 120 + 60) }
  total
}

test "a row of cells divides the voltage as resistors in series do" {
  // The two contacts and the four links each have a conductance of 100, so each takes 20 volts.
  var circuit = Circuit.of_water(Grid { columns: 5, rows: 1 })
  circuit.contacts = [
    Contact { cell: 0, conductance: 100, volts: 60 },
    Contact { cell: 4, conductance: 100, volts: -60 },
  ]
  field = solved(circuit)
  for cell, volts in [40.0, 20.0, 0.0, -20.0, -40.0] {
    expect field.volts_of(cell).is_near(volts, 0.001)
  }

  // This is a quarter of the way from the first cell's center to the second's.
  expect field.volts_at(point(6.0, 4.0)).is_near(35.0, 0.001)
  expect (field.microvolts_at(point(6.0, 4.0)) - 35_000_000).abs() < 1000
}

test "a whisker between cells reads a slope of voltage exactly, both across and down" (
  x: u8,
  y: u8,
) {
  // It rises by a volt for each cell across, and by two for each cell down.
  grid = Grid { columns: 8, rows: 6 }
  voltages = List.filled_by(48, cell => rounded(F64(cell % 8 + 2 * (cell / 8))))
  field = Field { circuit: Circuit.of_water(grid), voltages }
  at = point(F64(x) / 4.0, F64(y) / 4.0)

  // Past the outermost cells' centers, it's level.
  expected = ((at.x - 4.0) / 8.0).clamp(0.0, 7.0) + 2.0 * ((at.y - 4.0) / 8.0).clamp(0.0, 5.0)
  expect field.volts_at(at).is_near(expected, 1e-9)
}

test "the line halfway between the poles is at zero volts, and the two sides mirror each other" {
  field = solved(open_water())
  for y in [10.0, 150.0, 300.0, 555.0] {
    expect field.volts_at(point(480.0, y)).abs() < 0.01
    expect field.volts_at(point(330.0, y)) > 5.0
    expect (field.volts_at(point(330.0, y)) + field.volts_at(point(630.0, y))).abs() < 0.01
  }
}

test "current goes around a marble" {
  var circuit = open_water()
  circuit.fill(disc(point(480.0, 300.0), 30.0), :glass)
  (plain, blocked) = (solved(open_water()), solved(circuit))
  expect crossing(plain, 272, 328) > 0 and crossing(blocked, 272, 328) == 0
  expect crossing(blocked, 248, 272) * 10 > crossing(plain, 248, 272) * 13
  expect crossing(blocked, 328, 352) * 10 > crossing(plain, 328, 352) * 13
}

test "a metal bar draws current from the water beside it, and has one voltage all along" {
  var circuit = open_water()
  circuit.fill(Capsule { from: point(400.0, 300.0), to: point(560.0, 300.0), radius: 8.0 }, :metal)
  (plain, bridged) = (solved(open_water()), solved(circuit))
  expect crossing(bridged, 296, 304) > 10 * crossing(plain, 296, 304)
  expect crossing(bridged, 312, 344) * 2 < crossing(plain, 312, 344)
  expect plain.volts_at(point(410.0, 300.0)) > 10.0
  expect bridged.volts_at(point(410.0, 300.0)).abs() < 1.0
}

test "water that's walled in by glass has one voltage, whatever it had before" {
  var circuit = open_water()
  var field = solved(circuit)
  circuit.fill(disc(point(400.0, 300.0), 70.0), :glass)
  circuit.fill(disc(point(400.0, 300.0), 45.0), :water)
  field.follow(circuit)
  expect field.volts_at(point(370.0, 300.0)).is_near(field.volts_at(point(430.0, 300.0)), 0.01)
}

test "water that's walled in takes the voltage of what's around it, whatever it had before" {
  var circuit = open_water()
  var field = solved(circuit)
  circuit.fill(disc(point(150.0, 150.0), 70.0), :glass)
  circuit.fill(disc(point(150.0, 150.0), 45.0), :water)
  field.follow(circuit)
  inside = field.volts_at(point(150.0, 150.0))
  expect inside.is_near(solved(circuit).volts_at(point(150.0, 150.0)), 0.05)
  expect field.volts_at(point(205.0, 205.0)) > inside > field.volts_at(point(205.0, 95.0))
}

test "with glass over both poles, the whole tank is at zero volts" {
  var circuit = open_water()
  var field = solved(circuit)
  for x in [280.0, 680.0] {
    circuit.fill(disc(point(x, 300.0), 30.0), :glass)
    field.follow(circuit)
  }

  expect field.voltages.all(voltage => voltage == 0)
}

test "the voltage inside a marble lies between those on its two sides" {
  var circuit = open_water()
  circuit.fill(disc(point(380.0, 300.0), 28.0), :glass)
  field = solved(circuit)
  for x in 344..416 by 8 {
    expect field.volts_at(point(F64(x), 300.0)) > field.volts_at(point(F64(x + 8), 300.0))
  }
}

type Cell = Int where 0 <= it < 48

fn small_tank() -> Circuit {
  var circuit = Circuit.of_water(Grid { columns: 8, rows: 6 })
  circuit.contacts = [
    Contact { cell: 9, conductance: 500, volts: 60 },
    Contact { cell: 38, conductance: 300, volts: -60 },
  ]
  circuit
}

// The current that's left over in a cell, worked out here from the conductivities alone.
fn imbalance(field: Field, cell: Int) -> F64 {
  var total = 0.0
  for other in 0..48 {
    if (cell % 8 - other % 8).abs() + (cell / 8 - other / 8).abs() != 1 { continue }
    here = F64(field.circuit.materials[cell].conductivity)
    there = F64(field.circuit.materials[other].conductivity)
    if here * there == 0.0 { continue }
    link = (1.0 / (0.5 / here + 0.5 / there) + 1e-9).floor()
    total += (field.volts_of(other) - field.volts_of(cell)) * link
  }

  for contact in field.circuit.contacts {
    if contact.cell != cell { continue }
    total += (F64(contact.volts) - field.volts_of(cell)) * F64(contact.conductance)
  }

  total
}

test "after every change, each cell passes on all the current that it gets" (
  changes: List<(Cell, Material)>,
) {
  var circuit = small_tank()
  var field = solved(circuit)
  for (changed, material) in changes {
    circuit.materials[changed] = material
    field.follow(circuit)
    for cell in 0..48 {
      if circuit.materials[cell].conductivity > 0 { expect imbalance(field, cell).abs() < 0.2 }
    }
  }
}

test "the voltages depend on the circuit alone, and not on those before it" (
  changes: List<(Cell, Material)>,
) {
  var circuit = small_tank()
  var field = solved(circuit)
  for (changed, material) in changes {
    circuit.materials[changed] = material
    field.follow(circuit)
    afresh = solved(circuit)
    for cell in 0..48 {
      expect field.volts_of(cell).is_near(afresh.volts_of(cell), 0.02)
    }
  }
}

// Which cells can be reached from one, through water and metal.
fn reach_of(circuit: Circuit, start: Int) -> List<Bool> {
  conducts = circuit.materials.map(material => material is :water | :metal)
  var reached = List.filled_by(48, cell => cell == start and conducts[cell])
  for _ in 0..48 {
    for cell in 0..48 {
      if conducts[cell] and circuit.grid.neighbors(cell).any(other => reached[other]) {
        reached[cell] = true
      }
    }
  }

  reached
}

test "current flows just when there's a way from one pole to the other, and only on that way" (
  changes: List<(Cell, Material)>,
) {
  var circuit = small_tank()
  var field = solved(circuit)
  for (changed, material) in changes {
    circuit.materials[changed] = material
    field.follow(circuit)
    (from_head, from_tail) = (reach_of(circuit, 9), reach_of(circuit, 38))
    carriers = List.filled_by(48, cell => cell).filter(cell => {
      circuit.grid.neighbors(cell).any(other => field.current(cell, other) != 0)
    })

    expect carriers.is_empty() == not from_head[38]
    expect carriers.all(cell => from_head[cell] and from_tail[cell])
  }
}

test "after every change, each cell of glass or skin has the mean of its neighbors' voltages" (
  changes: List<(Cell, Material)>,
) {
  var circuit = small_tank()
  var field = solved(circuit)
  for (changed, material) in changes {
    circuit.materials[changed] = material
    field.follow(circuit)
    for cell in 0..48 {
      if circuit.materials[cell].conductivity > 0 { continue }
      around = circuit.grid.neighbors(cell).map(other => field.volts_of(other))
      expect field.volts_of(cell).is_near(math.sum(around) / F64(around.size), 0.001)
    }
  }
}
