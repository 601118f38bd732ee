// What a reload goes on from. Open tabs play apart, so each reads this as it opens. Only the own
// tricks are read again, as one is kept or deleted.
import json { Json }
import page
import ./rules/battery { Pulses, capacity }
import ./rules/layout { Layout }
import ./rules/own { OwnTrick, Refusal }
import ./rules/room { Room, free_play, tabs_with }
import ./rules/snapshot
import ./rules/start { Start }

// The open trick is saved by name, so that dropping one wouldn't refill the eel.
data Game { trick: Text = "party", pulses: Pulses = capacity }
Game is Json { is_saved = true }

// One key of the browser's storage, and the text that this tab last read or wrote there.
// `unsaved` is a later text, which the browser refused.
data Drawer { key: Text, text: Text?, unsaved: Text? = none }

fn Drawer.open(take key: Text) -> Drawer { Drawer { text: Storage.get(:local, key), key } }

// If the browser won't save, play goes on.
fn Drawer.put(edit self, take text: Text, overwrites_others: Bool) {
  is_saved = if overwrites_others {
    Storage.set(:local, @key, text)
  } else {
    Storage.set_if_unchanged(:local, @key, @text, text)
  }

  // Giving way to another tab isn't a failure.
  is_refused = not is_saved and (overwrites_others or Storage.get(:local, @key) == @text)
  @unsaved = if is_refused { text } else { none }
  if is_saved { @text = text }

  // The refused text is later than what's there now, so the next try may replace that.
  if is_refused { @text = Storage.get(:local, @key) }
}

var game_drawer = Drawer.open("eel-party-game")

// Each own trick has its own key too, which is written just once. So no tab can undo another's.
const own_prefix = "eel-party-own-"

pub var own_tricks = read_own_tricks()
pub live tabs = tabs_with(@own_tricks)

fn trick_key(trick: OwnTrick) -> Text { "{own_prefix}{trick.id}" }

fn read_own_tricks() -> List<OwnTrick> {
  Storage.keys(:local)
    .filter_map(
      key => snapshot.read_trick(try key.strip_prefix(own_prefix), try Storage.get(:local, key))
    )
    .sorted_by(trick => trick.order)
}

// Each tank has its own key, so that neither damage nor another tab's save reaches the others.
var tank_drawers = Map.of(@tabs, tab => (tab.key(), Drawer.open(tank_key(tab))))

fn tank_key(room: Room) -> Text { "eel-party-tank-{room.key()}" }

pub live has_failed =
  @game_drawer.unsaved is not none or @tank_drawers.any((_, drawer) => drawer.unsaved is not none)

fn game() -> Game {
  json.try_decode<Game>(@game_drawer.text else "") else Game {}
}

pub fn pulses() -> Pulses { game().pulses }

pub fn open_room() -> Room {
  @tabs.first_where(tab => tab.key() == game().trick) else free_play
}

pub fn layout_of(room: Room) -> Layout {
  snapshot.read_back(@tank_drawers[room.key()].text else "", room) else room.layout()
}

pub fn save_game(room: Room, pulses: Pulses, overwrites_others: Bool = false) {
  @game_drawer.put(json.encode(Game { trick: room.key(), pulses }), overwrites_others)
}

pub fn save_tank(room: Room, layout: Layout, overwrites_others: Bool = false) {
  if is_deleted(room) { return }
  @tank_drawers[room.key()].put(snapshot.write(layout), overwrites_others)
}

pub fn retry_tanks() { retry(edit @tank_drawers, @tabs) }

fn retry(edit drawers: Map<Text, Drawer>, tabs: [Room]) {
  for tab in tabs {
    edit drawer = drawers[tab.key()]
    if drawer.unsaved.take() is some(text) and not is_deleted(tab) { drawer.put(text, false) }
  }
}

// Names and room are judged by what all the browser's tabs have kept.
pub fn keep(typed: Str, start: Start) -> OwnTrick {
  look_again()
  trick = OwnTrick.after(@own_tricks, @tabs.map(tab => tab.title()), page.uuid(), typed, start)
  if not Storage.set(:local, trick_key(trick), snapshot.write_trick(trick)) {
    fail Refusal.cant_save
  }

  list(@own_tricks + [trick])
  trick
}

// Returns false if the browser wouldn't let it go.
pub fn delete(trick: OwnTrick) -> Bool {
  is_gone = Storage.set(:local, trick_key(trick), none)
  if is_gone { _ = Storage.set(:local, tank_key(:own(trick)), none) }
  look_again()
  is_gone
}

// Another tab may have deleted it. It can still be played here, but nothing more of it is saved.
pub fn is_deleted(room: Room) -> Bool {
  room is :own(trick) and Storage.get(:local, trick_key(trick)) is none
}

pub fn look_again() { list(read_own_tricks()) }

fn list(take tricks: List<OwnTrick>) {
  @own_tricks = tricks
  @tank_drawers =
    Map.of(@tabs, tab => (tab.key(), @tank_drawers.get(tab.key()) else Drawer.open(tank_key(tab))))
}
