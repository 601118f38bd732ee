// What a reload goes on from. Open tabs play apart, so each reads this just once, as it opens.
import json { Json }
import ./rules/battery { Pulses, capacity }
import ./rules/layout { Layout }
import ./rules/snapshot
import ./rules/tricks { Trick }

// The open trick is saved by name, so that dropping one wouldn't refill the eel.
data Game { trick: Text = "party", pulses: Pulses = capacity }
Game is Json { is_saved = true }

// One key of the browser's storage, and the text that this tab last read or wrote there.
data Drawer { key: Text, text: Text? }

fn Drawer.open(take key: Text) -> Drawer { Drawer { text: Storage.get(:local, key), key } }

// If the browser won't save, play goes on.
fn Drawer.put(edit self, take text: Text, overwrites_others: Bool) {
  is_saved = if overwrites_others {
    Storage.set(:local, @key, text)
  } else {
    Storage.set_if_unchanged(:local, @key, @text, text)
  }

  if is_saved { @text = text }
}

var game_drawer = Drawer.open("eel-party-game")

// Each tank has its own key, so that neither damage nor another tab's save reaches the others.
var tank_drawers = Trick.all.map(trick => Drawer.open("eel-party-tank-{trick.name}"))

fn game() -> Game {
  json.try_decode<Game>(@game_drawer.text else "") else Game {}
}

pub fn pulses() -> Pulses { game().pulses }

pub fn open_trick() -> Trick { Trick.from_name(game().trick) else Trick.party }

pub fn layout_of(trick: Trick) -> Layout {
  snapshot.read_back(@tank_drawers[Int(trick)].text else "", trick) else trick.layout()
}

pub fn save_game(trick: Trick, pulses: Pulses, overwrites_others: Bool = false) {
  @game_drawer.put(json.encode(Game { trick: trick.name, pulses }), overwrites_others)
}

pub fn save_tank(trick: Trick, layout: Layout, overwrites_others: Bool = false) {
  @tank_drawers[Int(trick)].put(snapshot.write(layout), overwrites_others)
}
