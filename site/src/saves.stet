// What a reload goes on from. Open tabs play apart, so each reads this as it opens. Only the own
// tricks are read again, as one is kept or deleted.
import json { Json }
import page
import ./drawer { Clash, Drawer }
import ./rules/battery { Pulses, capacity }
import ./rules/layout { Layout }
import ./rules/own { OwnTrick, Refusal }
import ./rules/room { Room, free_play, tabs_with }
import ./rules/snapshot
import ./rules/start { Start }

// The open trick is saved by name, so that dropping one wouldn't refill the eel.
data Game { trick: Text = "party", pulses: Pulses = capacity }
Game is Json { is_saved = true }

var game_drawer = Drawer.open("eel-party-game")

// Each own trick has its own key too, which is written just once. So no tab can undo another's.
const own_prefix = "eel-party-own-"

pub var own_tricks = read_own_tricks()
pub live tabs = tabs_with(@own_tricks)

fn trick_key(trick: OwnTrick) -> Text { "{own_prefix}{trick.id}" }

fn read_own_tricks() -> List<OwnTrick> {
  Storage.keys(:local)
    .filter_map(
      key => snapshot.read_trick(try key.strip_prefix(own_prefix), try Storage.get(:local, key))
    )
    .sorted_by(trick => trick.order)
}

// Each tank has its own key, so that neither damage nor another tab's save reaches the others.
var tank_drawers = Map.of(@tabs, tab => (tab.key(), Drawer.open(tank_key(tab))))

fn tank_key(room: Room) -> Text { "eel-party-tank-{room.key()}" }

pub live has_unsaved =
  @game_drawer.has_unsaved() or @tank_drawers.any((_, drawer) => drawer.has_unsaved())

fn game() -> Game {
  json.try_decode<Game>(@game_drawer.text else "") else Game {}
}

pub fn pulses() -> Pulses { game().pulses }

pub fn open_room() -> Room {
  @tabs.first_where(tab => tab.key() == game().trick) else free_play
}

// A room with no tank that can be read starts afresh.
pub fn layout_of(room: Room) -> Layout {
  snapshot.read_back(@tank_drawers.get(room.key())?.text else "", room) else room.layout()
}

// Whether a tank or a star may be saved for this room. A trick that another tab has deleted can
// still be played here, but nothing more of it is saved.
pub fn may_save(room: Room) -> Bool {
  if room is :own(trick) {
    Storage.get(:local, trick_key(trick)) is not none
  } else {
    room.is_remembered()
  }
}

pub fn save_game(room: Room, pulses: Pulses, clash: Clash) {
  @game_drawer.put(json.encode(Game { trick: room.tab().key(), pulses }), clash)
}

pub fn save_tank(room: Room, layout: Layout, clash: Clash) {
  if may_save(room) { @tank_drawers[room.key()].put(snapshot.write(layout), clash) }
}

// Only the tanks need this, since every touch saves the game afresh.
pub fn retry() { retry_each(edit @tank_drawers, @tabs) }

fn retry_each(edit drawers: Map<Text, Drawer>, tabs: [Room]) {
  for tab in tabs {
    edit drawer = drawers[tab.key()]
    if not drawer.has_unsaved() { continue }
    if may_save(tab) { drawer.retry() } else { drawer.drop_unsaved() }
  }
}

// Names and room are judged by what all the browser's tabs have kept.
pub fn keep(typed: Str, start: Start) -> OwnTrick {
  look_again()
  trick = OwnTrick.after(@own_tricks, @tabs.map(tab => tab.title()), page.uuid(), typed, start)
  if not Storage.set(:local, trick_key(trick), snapshot.write_trick(trick)) {
    fail Refusal.cant_save
  }

  list(@own_tricks + [trick])
  trick
}

// Returns false if the browser wouldn't let it go.
pub fn delete(trick: OwnTrick) -> Bool {
  is_gone = Storage.set(:local, trick_key(trick), none)
  if is_gone { _ = Storage.set(:local, tank_key(:own(trick)), none) }
  look_again()
  is_gone
}

pub fn look_again() { list(read_own_tricks()) }

fn list(take tricks: List<OwnTrick>) {
  @own_tricks = tricks
  @tank_drawers =
    Map.of(@tabs, tab => (tab.key(), @tank_drawers.get(tab.key()) else Drawer.open(tank_key(tab))))
}
