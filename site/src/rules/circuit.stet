// The tank as an electric circuit: a grid of square cells, each joined to its four neighbors.
import ./material { Conductance, Material, conductance }
import ./plane { Capsule, Point, point }

pub const cell_size = 8.0

// The eel's head is this far above zero, and its tail is as far below.
pub const pole_volts = 60

// How well a cell at the very middle of the head or the tail is joined to the eel's battery.
const pole_conductance = 600.0

pub data Grid { columns: Int, rows: Int } where 1 <= columns <= 1000 and 1 <= rows <= 1000

// Cells are numbered row by row.
pub fn Grid.size(self) -> Int { @columns * @rows }

pub fn Grid.center_of(self, cell: Int) -> Point {
  point(F64(cell % @columns) + 0.5, F64(cell / @columns) + 0.5) * cell_size
}

// Beyond a wall, this gives the nearest cell.
pub fn Grid.cell_at(self, at: Point) -> Int {
  column = (at.x / cell_size).floor().to_int_clamped(0, @columns - 1)
  row = (at.y / cell_size).floor().to_int_clamped(0, @rows - 1)
  row * @columns + column
}

pub fn Grid.neighbors(self, cell: Int) -> List<Int> {
  var neighbors = List<Int>()
  if cell % @columns > 0 { neighbors.push(cell - 1) }
  if (cell + 1) % @columns > 0 { neighbors.push(cell + 1) }
  if cell >= @columns { neighbors.push(cell - @columns) }
  if cell + @columns < @size() { neighbors.push(cell + @columns) }
  neighbors
}

// The cells whose centers are in the shape.
pub fn Grid.cells_in(self, shape: Capsule) -> List<Int> {
  first =
    @cell_at(point(min(shape.from.x, shape.to.x), min(shape.from.y, shape.to.y)) - shape.radius)
  last =
    @cell_at(point(max(shape.from.x, shape.to.x), max(shape.from.y, shape.to.y)) + shape.radius)
  var cells = List<Int>()
  for row in first / @columns..=last / @columns {
    for column in first % @columns..=last % @columns {
      cell = row * @columns + column
      if shape.gap_to(@center_of(cell)) < 0.0 { cells.push(cell) }
    }
  }

  cells
}

// A cell's link to the eel's battery, whose end there is at `volts`.
pub data Contact { cell: Int, conductance: Int, volts: Int }

pub data Circuit { grid: Grid, materials: List<Material>, contacts: List<Contact> = [] }
  where materials.size == grid.size()

pub fn Circuit.of_water(grid: Grid) -> Circuit {
  Circuit { grid, materials: List.filled(grid.size(), Material.water) }
}

pub fn Circuit.fill(edit self, shape: Capsule, material: Material) {
  for cell in @grid.cells_in(shape) { @materials[cell] = material }
}

// Joins one end of the eel to the cells under it. The contact fades toward its rim, so that the
// voltages change smoothly as the eel slides from one cell to the next.
pub fn Circuit.connect(edit self, pole: Capsule, volts: Int) {
  for cell in @grid.cells_in(pole) {
    depth = -pole.gap_to(@grid.center_of(cell)) / pole.radius
    grip = (pole_conductance * depth * depth).round().to_int_clamped()
    @contacts.push(Contact { cell, conductance: grip, volts })
  }
}

pub fn Circuit.link(self, from: Int, to: Int) -> Conductance {
  conductance(@materials[from], @materials[to])
}
