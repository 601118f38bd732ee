import ./helpers { straight, toy_at }
import ./material { Material }

type Change = add(Kind) | remove(u8)

test "no two toys are ever the same one, and the toy box runs out" (changes: List<Change>) {
  var layout = Layout { eel: straight() }
  for change in changes {
    match change {
      :add(kind) => {
        before = layout.all(kind).size
        expect (layout.add(kind) is none) == (before == kind.most)
        expect layout.all(kind).size == min(before + 1, kind.most)
      }
      :remove(at) => if layout.toys.get(at) is some(toy) { layout.remove(toy.id()) }
    }

    expect Set.of(layout.toys.map(toy => toy.title())).size == layout.toys.size
  }
}

test "the whole toy box fits in the tank, with each toy dropped in a spot of its own" {
  var layout = Layout { eel: straight() }
  for kind in Kind.all {
    for _ in 0..20 { _ = layout.add(kind) }
  }

  expect layout.toys.size == 26
  for toy in layout.toys {
    expect layout.toys.count(other => other.center.distance_to(toy.center) < 50.0) == 1
  }
}

// How far a place is from the stretch of the x axis between `from` and `to`.
fn distance_to_axis(x: F64, y: F64, from: F64, to: F64) -> F64 { (x - x.clamp(from, to)).hypot(y) }

// What's at a place in a tank with the straight eel, from the things' measurements alone. A place
// that's on the very edge of something is left to rounding, and gets none.
fn material_at(x: F64, y: F64, toys: [Toy]) -> Material? {
  var gaps = List<(Material, F64)>()
  for toy in toys {
    (right, down) = (x - toy.center.x, y - toy.center.y)
    along = right * toy.angle.cos() + down * toy.angle.sin()
    across = down * toy.angle.cos() - right * toy.angle.sin()
    if toy.kind == :marble { gaps.insert(0, (:glass, right.hypot(down) - 30.0)) }
    if toy.kind == :spoon {
      gaps.push((:metal, distance_to_axis(along, across, -68.0, -50.0) - 20.0))
      gaps.push((:metal, distance_to_axis(along, across, -50.0, 80.0) - 8.5))
    }
  }

  for link in 2..24 {
    front = 688.0 - 16.0 * F64(link)
    width = 19.0 - 11.0 * F64(link * link) / 676.0
    gaps.push((:skin, distance_to_axis(x, y - 300.0, front - 16.0, front) - width))
  }

  if gaps.any(((_, gap)) => gap.abs() < 1e-6) { return none }
  gaps.first_where(((_, gap)) => gap < 0.0)?.0 else Material.water
}

fn expect_cells_to_match(toys: [Toy]) {
  expect toys.all(toy => toy.is_in_range())
  for cell, material in circuit_of(straight(), toys).materials {
    (x, y) = (F64(cell % 120) * 8.0 + 4.0, F64(cell / 120) * 8.0 + 4.0)
    if material_at(x, y, toys) is some(expected) { expect material == expected }
  }
}

test "each cell is made of what lies on it, at any place and angle" (
  placed: [(Kind, u8, u8, u8); 3],
) {
  set_time_limit(120s)
  expect_cells_to_match(placed.map(((kind, x, y, angle)) => {
    toy_at(kind, F64(x) * 3.76, F64(y) * 2.35, angle: F64(angle) / 40.0 - 3.2)
  }))
}

test "a marble covers a spoon, a spoon covers the eel's skin, and a bulb covers nothing" {
  expect_cells_to_match([
    toy_at(:marble, 500.0, 330.0),
    toy_at(:spoon, 480.0, 300.0, angle: 0.9),
    toy_at(:bulb, 100.0, 100.0),
    toy_at(:marble, 950.0, 590.0),
  ])
}
