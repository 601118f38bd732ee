// How a springy rod bows when its ends are moved. A rod is the headings of its links, and lengths
// are counted in links.
import ./plane { Point, point, toward, wrapped }

// Keeps the turns small when the rod is nearly straight, where no turn would shorten it much.
const damping = 0.3

// Bends the rod smoothly, so that its far end comes as near to `span` from its first as it can.
pub fn bow(edit headings: [F64], span: Point) {
  reachable = span.limited_to(F64(headings.size) - 0.05)

  // A rod that's dead straight has no side to give way to, so it's nudged toward one.
  for link in 0..headings.size { headings[link] += 0.001 * F64(link - headings.size / 2) }
  for _ in 0..8 {
    for _ in 0..3 { spread_bends(edit headings) }
    turn_toward(edit headings, reachable)
  }

  for _ in 0..8 { turn_toward(edit headings, reachable) }
}

fn spread_bends(edit headings: [F64]) {
  for link in 1..headings.size {
    share = wrapped(headings[link] - headings[link - 1]) * 0.25
    headings[link - 1] += share
    headings[link] -= share
  }
}

// One step of damped least squares: the least turning of the links that would close the gap.
fn turn_toward(edit headings: [F64], span: Point) {
  var gap = span, xx = damping, xy = 0.0, yy = damping
  for heading in headings {
    gap -= toward(heading)
    swing = toward(heading).quarter_turn()
    xx += swing.x * swing.x
    xy += swing.x * swing.y
    yy += swing.y * swing.y
  }

  force = point(yy * gap.x - xy * gap.y, xx * gap.y - xy * gap.x) / (xx * yy - xy * xy)
  for edit heading in headings {
    heading += force.limited_to(0.5).dot(toward(heading).quarter_turn())
  }
}
