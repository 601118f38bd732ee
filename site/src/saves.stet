// What a reload goes on from. Open tabs play apart, so each reads this just once, as it opens.
import json { Json }
import ./rules/battery { Pulses, capacity }

data Game { pulses: Pulses = capacity }
Game is Json { is_saved = true }

// One key of the browser's storage, and the text that this tab last read or wrote there.
data Drawer { key: Text, text: Text? }

fn Drawer.open(take key: Text) -> Drawer { Drawer { text: Storage.get(:local, key), key } }

// If the browser won't save, play goes on.
fn Drawer.put(edit self, take text: Text, overwrites_others: Bool) {
  is_saved = if overwrites_others {
    Storage.set(:local, @key, text)
  } else {
    Storage.set_if_unchanged(:local, @key, @text, text)
  }

  if is_saved { @text = text }
}

var game_drawer = Drawer.open("eel-party-game")

fn game() -> Game {
  json.try_decode<Game>(@game_drawer.text else "") else Game {}
}

pub fn pulses() -> Pulses { game().pulses }

pub fn save_game(pulses: Pulses, overwrites_others: Bool = false) {
  @game_drawer.put(json.encode(Game { pulses }), overwrites_others)
}
