import ./helpers { straight }

type Change = add(Kind) | remove(u8)

test "no two toys are ever the same one, and the toy box runs out" (changes: List<Change>) {
  var layout = Layout { eel: straight() }
  for change in changes {
    match change {
      :add(kind) => {
        before = layout.all(kind).size
        expect (layout.add(kind) is none) == (before == kind.most)
        expect layout.all(kind).size == min(before + 1, kind.most)
      }
      :remove(at) => if layout.toys.get(at) is some(toy) { layout.remove(toy.id()) }
    }

    expect Set.of(layout.toys.map(toy => toy.title())).size == layout.toys.size
  }
}

test "the whole toy box fits in the tank, with each toy dropped in a spot of its own" {
  var layout = Layout { eel: straight() }
  for kind in Kind.all {
    for _ in 0..20 { _ = layout.add(kind) }
  }

  expect layout.toys.size == 26
  for toy in layout.toys {
    expect layout.toys.count(other => other.center.distance_to(toy.center) < 50.0) == 1
  }
}
