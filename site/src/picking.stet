// What the buttons and the keys act on, and which bulb the meter shows.
import ./play
import ./rules/hand { Pick }
import ./rules/room { Room }
import ./rules/toy { ToyId }

// There's none once the toy that was picked has been taken out.
pub var pick: Pick? = some(:toy(first_bulb(play.room)))
pub live toy = if @pick is some(:toy(id)) { play.tank.layout.find(id) } else { none }

// The bulb that was picked last. The meter stays on it while anything else is moved.
var metered = first_bulb(play.room)
pub live metered_bulb = play.tank.layout.find(@metered)

pub fn pick_toy(id: ToyId) {
  @pick = some(:toy(id))
  if id.kind == :bulb { @metered = id }
}

pub fn pick_joint(joint: Int) { @pick = some(:joint(joint)) }

pub fn pick_next_toy() {
  ids = play.tank.layout.toys.map(toy => toy.id())
  if ids.is_empty() { return }
  last = ids.find_where(id => @pick == some(:toy(id))) else -1
  pick_toy(ids[(last + 1) % ids.size])
}

pub fn pick_first_bulb() { pick_toy(first_bulb(play.room)) }

pub fn pick_nothing() { @pick = none }

// That's Lemon, unless a trick's maker took it out.
fn first_bulb(room: Room) -> ToyId {
  ToyId { kind: :bulb, number: room.layout().all(:bulb).map(bulb => bulb.number).min() else 0 }
}
