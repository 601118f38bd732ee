// The Eel's Party Lights: bend an electric eel through a tank of bulbs that glow in its field.
import icons
import site
import widgets/dialog
import widgets/tooltips { Tooltips }
import ./frame_loop
import ./keys
import ./rooms
import ./rules/battery { Battery }
import ./rules/start { Start }
import ./rules/tank { Tank }
import ./saves
import ./sound
import ./speaker { Speaker, WebAudio }
import ./touches
import ./views/help { Help }
import ./views/meter { Meter }
import ./views/notices { Notices }
import ./views/room_panel { RoomPanel }
import ./views/stage { Stage }
import ./views/tickler { Tickler }
import ./views/tray { Tool, Tray }
import ./views/trick_card { TrickCard, TrickTabs }
import ./views/workbench { Workbench }

// The solver runs in every frame of a spark, and is several times faster as Wasm.
const config = site.Config { base: "./", wasm: ["site/src/rules/solver"] }

with Speaker = WebAudio {}

// Only a tickle or a drag spends a pulse, and only the frames' clock moves a nap along.
claim never uses Tank.tickle except [touches.tickle]
claim never uses Tank.move_hand except [touches.move_hand]
claim never uses Tank.advance except [frame_loop.advance]
claim never uses Battery.keep_going except [Tank.move_hand, Tank.advance]

// The one spark that no pulse pays for only judges a start.
claim never uses Tank.imagined except [Start.of]

// Only a try that's been won is kept.
claim never uses saves.keep except [rooms.keep]

// The one way to delete a trick is the one that asks.
claim never uses saves.delete except [workbench.ask_to_delete]

// No sound gets round the switch.
claim never uses Speaker.play except [sound.ring]

view Page() {
  <div class="page dark" on.keydown={keys.press(event)}>
    <header>
      <h1>"The Eel’s " <span>"Party Lights"</span></h1>
      <TrickTabs/>
      <div class="tools"><SoundSwitch/><Help/></div>
    </header>
    <main>
      <Notices/>
      <RoomPanel>
        <div class="play"><Stage/><Tray/><Workbench/></div>
        <aside><Tickler/><TrickCard/><Meter/></aside>
      </RoomPanel>
    </main>
    <dialog.ConfirmDialog/>
    <Tooltips/>
  </div>
}

view SoundSwitch() {
  <Tool
    label={if sound.is_muted { "Turn the sound on" } else { "Turn the sound off" }}
    icon={if sound.is_muted { icons.volume_x } else { icons.volume_2 }}
    on.click={sound.toggle()}
  />
}
