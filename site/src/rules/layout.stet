// Where the eel and the toys are, and the circuit that they make.
import ./circuit { Circuit, Grid, pole_volts }
import ./eel { Eel, tail_joint }
import ./plane { Capsule, Point, a_disc_is_round, disc, point }
import ./toy { Kind, Tether, Toy, ToyId, Wish }

pub const tank_grid = Grid { columns: 120, rows: 75 }

// The head and the tail are bare. The skin covers all but this many links at each end.
const bare_links = 2

// A marble fills a little more than its own size. Otherwise the grid would leave a cell of water
// between two that touch.
const marble_seal = 3.0

// A draft is the Workshop's tank. Its ties stop drift, but they don't hold against the maker's
// hand.
pub data Layout {
  eel: Eel,
  toys: List<Toy> = [],
  is_eel_tied: Bool = false,
  is_draft: Bool = false,
}

pub fn Layout.all(self, kind: Kind) -> List<Toy> { @toys.filter(toy => toy.kind == kind) }

pub fn Layout.find(self, id: ToyId) -> Toy? { @toys.first_where(toy => toy.id() == id) }

// Whether everything is whole and in the tank, and no toy is there twice.
pub fn Layout.is_sound(self) -> Bool {
  @eel.is_sound()
    and @toys.all(toy => toy.is_sound())
    and Set.of(@toys.map(toy => toy.id())).size == @toys.size
}

// It has the same toys, ties and wishes. Whatever was tied down is just as it was, and a bulb that
// swivels is in its place.
pub spec fn Layout.keeps_ties_of(self, before: Layout) -> Bool {
  @is_draft == before.is_draft
    and @is_eel_tied == before.is_eel_tied
    and (not @is_eel_tied or identical(@eel, before.eel))
    and @toys.size == before.toys.size
    and every i, toy in before.toys { @toys[i].keeps_tie_of(toy) }
}

// What keeps a hand from moving the toy.
pub fn Layout.hold_on(self, toy: Toy) -> Tether {
  if @is_draft { :loose } else { toy.tether }
}

pub fn Layout.holds_eel(self) -> Bool { @is_eel_tied and not @is_draft }

pub fn Layout.pull_eel(edit self, joint: Int, target: Point, reach: F64) {
  claim old @is_draft or @keeps_ties_of(old self)

  if not @holds_eel() { @eel.pull(joint, target, reach) }
}

pub fn Layout.move(edit self, id: ToyId, center: Point) {
  claim old @is_draft or @keeps_ties_of(old self)

  at = @toys.find_where(toy => toy.id() == id) else return
  if @hold_on(@toys[at]) != :loose { return }
  @toys[at].center = center
  @toys[at].come_to_rest()
}

pub fn Layout.turn(edit self, id: ToyId, angle: F64) {
  claim old @is_draft or @keeps_ties_of(old self)

  // A marble is round, so there's nothing to turn.
  claim if id.kind == :marble { identical(self, old self) }

  if not id.kind.can_turn() { return }
  at = @toys.find_where(toy => toy.id() == id) else return
  hold = @hold_on(@toys[at])
  if hold != :tied { @toys[at].angle = angle }
  if hold == :loose { @toys[at].come_to_rest() }
}

// Wishes and ties can be changed only in a draft.

pub fn Layout.set_wish(edit self, id: ToyId, wish: Wish?) {
  claim old @is_draft or identical(self, old self)

  if @is_draft {
    @toys[@toys.find_where(toy => toy.id() == id) else return].set_wish(wish)
  }
}

pub fn Layout.set_tether(edit self, id: ToyId, tether: Tether) {
  claim old @is_draft or identical(self, old self)

  if @is_draft {
    @toys[@toys.find_where(toy => toy.id() == id) else return].set_tether(tether)
  }
}

pub fn Layout.set_eel_tied(edit self, is_tied: Bool) {
  claim old @is_draft or identical(self, old self)

  if @is_draft { @is_eel_tied = is_tied }
}

// Returns none if the toy box has no more of that kind.
pub fn Layout.add(edit self, kind: Kind) -> ToyId? {
  for number in 0..kind.most {
    if @find(ToyId { kind, number }) is not none { continue }
    toy = Toy { kind, number, center: @open_spot() }
    @toys.push(toy)
    return toy.id()
  }

  none
}

pub fn Layout.remove(edit self, id: ToyId) { @toys.retain(toy => toy.id() != id) }

// The spot that has the most room, or of those that have plenty, the nearest to the eel's middle.
fn Layout.open_spot(self) -> Point {
  spots = List.filled_by(20 * 12, i => point(F64(100 + i % 20 * 40), F64(80 + i / 20 * 40)))
  middle = @eel.joints[tail_joint / 2]
  spots.max_by(spot => min(@room_at(spot), 85.0) - spot.distance_to(middle) / 100.0) else middle
}

fn Layout.room_at(self, spot: Point) -> F64 {
  var room = @eel.joints[@eel.nearest_joint(spot)].distance_to(spot) - 20.0
  for toy in @toys {
    for shape in toy.shapes() { room = min(room, shape.gap_to(spot)) }
  }

  room
}

// A marble is 27 units in radius, and seals three more.
pub spec fn is_under_marble(cell: Int, toy: Toy) -> Bool {
  toy.kind == :marble and toy.center.distance_to(tank_grid.center_of(cell)) < 30.0
}

pub spec fn is_under_spoon(cell: Int, toy: Toy) -> Bool {
  toy.kind == :spoon
    and (tank_grid.is_under(cell, toy.bowl()) or tank_grid.is_under(cell, toy.handle()))
}

// The eel is passed in, since it may be wriggling. A spoon carries current under the eel's body,
// and bulbs draw too little to matter.
pub fn circuit_of(eel: Eel, toys: [Toy]) -> Circuit {
  claim result.grid == tank_grid

  // Glass is just where the marbles are.
  claim if toys.all(toy => toy.is_in_range()) {
    every cell, material in result.materials {
      (material == :glass) == any toy in toys { is_under_marble(cell, toy) }
    }
  }

  // Metal is just where the spoons are, unless a marble is on top.
  claim if toys.all(toy => toy.is_in_range()) {
    every cell, material in result.materials {
      (material == :metal) == (material != :glass and any toy in toys { is_under_spoon(cell, toy) })
    }
  }

  // The battery touches the water only at the head, with +60 V, and at the tail, with -60 V.
  claim every contact in result.contacts {
    contact.volts == 60 and tank_grid.is_under(contact.cell, eel.head_pole())
      or contact.volts == -60 and tank_grid.is_under(contact.cell, eel.tail_pole())
  }

  var circuit = Circuit.of_water(tank_grid)
  for joint in bare_links..tail_joint - bare_links {
    invariant every material in circuit.materials { material is :water | :skin }

    circuit.fill(eel.link(joint), :skin)
  }

  lay_spoons(edit circuit, toys)
  lay_marbles(edit circuit, toys)
  circuit.connect(eel.head_pole(), pole_volts)
  circuit.connect(eel.tail_pole(), -pole_volts)
  circuit
}

fn lay_spoons(edit circuit: Circuit, toys: [Toy]) {
  proved require circuit.grid == tank_grid

  for at, spoon in toys {
    invariant if toys.all(toy => toy.is_in_range()) {
      every cell, before in old circuit.materials {
        is_covered = any toy in toys[..at] { is_under_spoon(cell, toy) }
        circuit.materials[cell] == if is_covered { :metal } else { before }
      }
    }

    if spoon.kind != :spoon { continue }
    circuit.fill(spoon.bowl(), :metal)
    circuit.fill(spoon.handle(), :metal)
  }
}

fn lay_marbles(edit circuit: Circuit, toys: [Toy]) {
  proved require circuit.grid == tank_grid

  for at, marble in toys {
    invariant if toys.all(toy => toy.is_in_range()) {
      every cell, before in old circuit.materials {
        is_covered = any toy in toys[..at] { is_under_marble(cell, toy) }
        circuit.materials[cell] == if is_covered { :glass } else { before }
      }
    }

    if marble.kind == :marble { circuit.fill(glass_of(marble), :glass) }
  }
}

fn glass_of(marble: Toy) -> Capsule {
  proved require marble.kind == :marble
  claim if marble.center.is_in_range() {
    result.is_in_range() and every cell in 0..tank_grid.size() {
      tank_grid.is_under(cell, result) == is_under_marble(cell, marble)
    }
  }

  radius = marble.kind.reach + marble_seal
  prove radius == 30.0
  prove every cell in 0..tank_grid.size() {
    if marble.center.is_in_range() {
      tank_grid.is_under(cell, disc(marble.center, 30.0)) == is_under_marble(cell, marble)
    }
  } by {
    a_disc_is_round(marble.center, 30.0, tank_grid.center_of(cell))
  }

  disc(marble.center, radius)
}
