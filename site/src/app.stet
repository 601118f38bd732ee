// The Eel's Party Lights: bend an electric eel through a tank of bulbs that glow in its field.
import ./views/stage { Stage }
import ./views/tickler { Tickler }

view Page() {
  <div class="page dark">
    <header><h1>"The Eel’s " <span>"Party Lights"</span></h1></header>
    <main>
      <Stage/>
      <aside><Tickler/></aside>
    </main>
  </div>
}
