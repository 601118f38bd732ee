// The tank as an electric circuit: a grid of square cells, each joined to its four neighbors.
import ./material { Conductance, Material, conductance }
import ./plane { Capsule, Point, point, stays_in_its_box }

pub const cell_size = 8.0

// The eel's head is this far above zero, and its tail is as far below.
pub const pole_volts = 60

// How well a cell at the very middle of the head or the tail is joined to the eel's battery.
const pole_conductance = 600.0

pub data Grid { columns: Int, rows: Int } where 1 <= columns <= 1000 and 1 <= rows <= 1000

// Cells are numbered row by row.
pub fn Grid.size(self) -> Int { @columns * @rows }

pub fn Grid.center_of(self, cell: Int) -> Point {
  point(F64(cell % @columns) + 0.5, F64(cell / @columns) + 0.5) * cell_size
}

// Beyond a wall, this gives the nearest cell.
pub fn Grid.cell_at(self, at: Point) -> Int {
  line_at(at.y, @rows) * @columns + line_at(at.x, @columns)
}

// The column or the row that a place is in, out of `count`.
fn line_at(place: F64, count: Int) -> Int {
  (place / cell_size).floor().to_int_clamped(0, count - 1)
}

// The first and the last of the columns or the rows that a capsule reaches.
fn span(from: F64, to: F64, radius: F64, count: Int) -> (Int, Int) {
  (line_at(min(from, to) - radius, count), line_at(max(from, to) + radius, count))
}

// A cell's center is four units from its edges, which is more than rounding can lose.
proof fn span_is_enough(from: F64, to: F64, radius: F64, count: Int, line: Int) {
  require from.abs() <= 10_000.0, to.abs() <= 10_000.0, 0.0 <= radius <= 10_000.0
  require 0 <= line < count <= 1000
  require min(from, to) - (radius + 1.0)
    <= (F64(line) + 0.5) * cell_size
    <= max(from, to) + (radius + 1.0)
  claim span(from, to, radius, count).0 <= line
  claim line <= span(from, to, radius, count).1
}

pub fn Grid.neighbors(self, cell: Int) -> List<Int> {
  var neighbors = List<Int>()
  @add_neighbors(cell, edit neighbors)
  neighbors
}

pub fn Grid.add_neighbors(self, cell: Int, edit cells: List<Int>) {
  if cell % @columns > 0 { cells.push(cell - 1) }
  if (cell + 1) % @columns > 0 { cells.push(cell + 1) }
  if cell >= @columns { cells.push(cell - @columns) }
  if cell + @columns < @size() { cells.push(cell + @columns) }
}

pub spec fn Grid.is_under(self, cell: Int, shape: Capsule) -> Bool {
  shape.gap_to(@center_of(cell)) < 0.0
}

// The cells whose centers are in the shape.
pub fn Grid.cells_in(self, shape: Capsule) -> List<Int> {
  claim every cell in result { 0 <= cell < @size() and @is_under(cell, shape) }

  // It looks only in the box around the shape, and misses nothing by that.
  claim if shape.is_in_range() {
    every cell in 0..@size() {
      if @is_under(cell, shape) { result.has(cell) }
    }
  }

  (left, right) = span(shape.from.x, shape.to.x, shape.radius, @columns)
  (top, bottom) = span(shape.from.y, shape.to.y, shape.radius, @rows)
  prove every cell in 0..@size() {
    if shape.is_in_range() and @is_under(cell, shape) {
      left <= cell % @columns <= right and top <= cell / @columns <= bottom
    }
  } by {
    stays_in_its_box(shape, @center_of(cell))
    span_is_enough(shape.from.x, shape.to.x, shape.radius, @columns, cell % @columns)
    span_is_enough(shape.from.y, shape.to.y, shape.radius, @rows, cell / @columns)
  }

  var cells = List<Int>()
  for row in top..bottom + 1 {
    invariant every done in 0..@size() {
      if top <= done / @columns < row
          and left <= done % @columns <= right
          and @is_under(done, shape) {
        cells.has(done)
      }
    }

    for column in left..right + 1 {
      invariant every done in 0..@size() {
        if top <= done / @columns
            and done < row * @columns + column
            and left <= done % @columns <= right
            and @is_under(done, shape) {
          cells.has(done)
        }
      }

      cell = row * @columns + column
      if shape.gap_to(@center_of(cell)) < 0.0 { cells.push(cell) }
    }
  }

  cells
}

// A cell's link to the eel's battery, whose end there is at `volts`.
pub data Contact { cell: Int, conductance: Int, volts: Int }

pub data Circuit { grid: Grid, materials: List<Material>, contacts: List<Contact> = [] }
  where materials.size == grid.size()

pub fn Circuit.of_water(grid: Grid) -> Circuit {
  Circuit { grid, materials: List.filled(grid.size(), Material.water) }
}

pub fn Circuit.fill(edit self, shape: Capsule, material: Material) {
  claim @grid == old @grid and @contacts == old @contacts
  claim every cell in 0..@grid.size() {
    @materials[cell] == old @materials[cell]
      or @materials[cell] == material and @grid.is_under(cell, shape)
  }

  claim if shape.is_in_range() {
    every cell in 0..@grid.size() {
      if @grid.is_under(cell, shape) { @materials[cell] == material }
    }
  }

  cells = @grid.cells_in(shape)
  for at, filled in cells {
    invariant every cell in 0..@grid.size() {
      @materials[cell] == if cells[..at].has(cell) { material } else { old @materials[cell] }
    }

    @materials[filled] = material
  }
}

// Joins one end of the eel to the cells under it. The contact fades toward its rim, so that the
// voltages change smoothly as the eel slides from one cell to the next.
pub fn Circuit.connect(edit self, pole: Capsule, volts: Int) {
  claim @grid == old @grid and @materials == old @materials
  claim every contact in @contacts {
    (old @contacts).has(contact) or contact.volts == volts and @grid.is_under(contact.cell, pole)
  }

  for cell in @grid.cells_in(pole) {
    depth = -pole.gap_to(@grid.center_of(cell)) / pole.radius
    grip = (pole_conductance * depth * depth).round().to_int_clamped()
    @contacts.push(Contact { cell, conductance: grip, volts })
  }
}

pub fn Circuit.link(self, from: Int, to: Int) -> Conductance {
  conductance(@materials[from], @materials[to])
}
