// The Eel's Party Lights: bend an electric eel through a tank of bulbs that glow in its field.
import ./views/stage { Stage }
import ./views/tickler { Tickler }
import ./views/tray { Tray }

view Page() {
  <div class="page dark">
    <header><h1>"The Eel’s " <span>"Party Lights"</span></h1></header>
    <main>
      <div class="play"><Stage/><Tray/></div>
      <aside><Tickler/></aside>
    </main>
  </div>
}
