// Lines of equal voltage, like the contours on a map. A bulb that lies along one is dark.
import ./field { Field }
import ./plane { Point }

pub const volts_between_levels = 5.0

pub data Stretch { volts: F64, from: Point, to: Point }

// Looks at each square of four cells, and joins the places where a level crosses its sides.
pub fn levels(field: Field) -> List<Stretch> {
  grid = field.circuit.grid
  bands = List.filled_by(grid.size(), cell => band_of(field.volts_of(cell)))
  var stretches = List<Stretch>()
  for row in 0..grid.rows - 1 {
    for cell in row * grid.columns..(row + 1) * grid.columns - 1 {
      (right, below) = (cell + 1, cell + grid.columns)
      lowest = min(min(bands[cell], bands[right]), min(bands[below], bands[below + 1]))
      highest = max(max(bands[cell], bands[right]), max(bands[below], bands[below + 1]))
      for band in lowest + 1..=highest {
        volts = F64(band) * volts_between_levels
        for pair in crossings(field, [cell, right, below + 1, below], volts).chunks(2) {
          stretches.push(Stretch { volts, from: pair[0], to: pair[1] })
        }
      }
    }
  }

  stretches
}

fn band_of(volts: F64) -> Int { (volts / volts_between_levels).floor().to_int_clamped() }

// The way round a square ends where it began, so there's always an even number of these.
fn crossings(field: Field, corners: [Int], volts: F64) -> List<Point> {
  grid = field.circuit.grid
  var points = List<Point>()
  for i, from in corners {
    to = corners[(i + 1) % corners.size]
    (before, after) = (field.volts_of(from) - volts, field.volts_of(to) - volts)
    if (before < 0.0) == (after < 0.0) { continue }
    side = grid.center_of(to) - grid.center_of(from)
    points.push(grid.center_of(from) + side * (before / (before - after)))
  }

  points
}
