// Where the eel and the toys are, and the circuit that they make.
import ./circuit { Circuit, Grid, pole_volts }
import ./eel { Eel, tail_joint }
import ./plane { Point, disc, point }
import ./toy { Kind, Toy, ToyId }

pub const tank_grid = Grid { columns: 120, rows: 75 }

// The head and the tail are bare. The skin covers all but this many links at each end.
const bare_links = 2

// A marble fills a little more than its own size. Otherwise the grid would leave a cell of water
// between two that touch.
const marble_seal = 3.0

pub data Layout { eel: Eel, toys: List<Toy> = [], is_eel_tied: Bool = false }

pub fn Layout.all(self, kind: Kind) -> List<Toy> { @toys.filter(toy => toy.kind == kind) }

pub fn Layout.find(self, id: ToyId) -> Toy? { @toys.first_where(toy => toy.id() == id) }

pub fn Layout.pull_eel(edit self, joint: Int, target: Point, reach: F64) {
  if not @is_eel_tied { @eel.pull(joint, target, reach) }
}

pub fn Layout.move(edit self, id: ToyId, center: Point) {
  edit toy = @toys[@toys.find_where(toy => toy.id() == id) else return]
  if toy.tether != :loose { return }
  toy.center = center
  toy.come_to_rest()
}

pub fn Layout.turn(edit self, id: ToyId, angle: F64) {
  edit toy = @toys[@toys.find_where(toy => toy.id() == id) else return]
  if toy.tether == :tied { return }
  toy.angle = angle
  toy.come_to_rest()
}

// Returns none if the toy box has no more of that kind.
pub fn Layout.add(edit self, kind: Kind) -> ToyId? {
  for number in 0..kind.most {
    if @find(ToyId { kind, number }) is not none { continue }
    toy = Toy { kind, number, center: @open_spot() }
    @toys.push(toy)
    return toy.id()
  }

  none
}

pub fn Layout.remove(edit self, id: ToyId) { @toys.retain(toy => toy.id() != id) }

// The spot that has the most room, or of those that have plenty, the nearest to the eel's middle.
fn Layout.open_spot(self) -> Point {
  spots = List.filled_by(20 * 12, i => point(F64(100 + i % 20 * 40), F64(80 + i / 20 * 40)))
  middle = @eel.joints[tail_joint / 2]
  spots.max_by(spot => min(@room_at(spot), 85.0) - spot.distance_to(middle) / 100.0) else middle
}

fn Layout.room_at(self, spot: Point) -> F64 {
  var room = @eel.joints[@eel.nearest_joint(spot)].distance_to(spot) - 20.0
  for toy in @toys {
    for shape in toy.shapes() { room = min(room, shape.gap_to(spot)) }
  }

  room
}

// The eel is passed in, since it may be wriggling. A spoon carries current under the eel's body,
// and bulbs draw too little to matter.
pub fn circuit_of(eel: Eel, toys: [Toy]) -> Circuit {
  claim result.grid == tank_grid

  var circuit = Circuit.of_water(tank_grid)
  for joint in bare_links..tail_joint - bare_links { circuit.fill(eel.link(joint), :skin) }
  for toy in toys {
    if toy.kind == :spoon {
      for shape in toy.shapes() { circuit.fill(shape, :metal) }
    }
  }

  for toy in toys {
    if toy.kind == :marble {
      circuit.fill(disc(toy.center, toy.kind.reach + marble_seal), :glass)
    }
  }

  circuit.connect(eel.head_pole(), pole_volts)
  circuit.connect(eel.tail_pole(), -pole_volts)
  circuit
}
