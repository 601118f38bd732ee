// How to play, and how it works.
import icons
import widgets/dialog { Dialog }
import widgets/shortcuts
import ../keys
import ./tray { Tool }

pub view Help() {
  var is_open = false

  <Tool label="How it works" icon={icons.circle_question_mark} on.click={@is_open = true}/>
  if @is_open {
    <Dialog class="help" aria-label="How it works" on.close={@is_open = false}>
      <header>
        <h2>"How it works"</h2>
        <button class="primary" on.click={@is_open = false}>"Got it"</button>
      </header>
      <div class="columns">
        <Rules/>
        <shortcuts.Sheet commands={keys.commands}/>
      </div>
    </Dialog>
  }
}

view Rules() {
  <ul class="wide">
    <li>
      <b>"The eel is a battery. "</b>
      "Tickle it, and current runs through the water from its "
      <b class="plus">"+ head"</b>
      " to its "
      <b class="minus">"− tail"</b>
      ". Drag either end to bend it."
    </li>
    <li>
      <b>"Each tickle spends one pulse. "</b>
      "It adds six seconds to the spark. When all five are gone, the eel has to nap. "
      "If the spark is about to fade while you’re dragging something, the eel spends another pulse "
      "by itself to keep the lights on."
    </li>
    <li>
      <b>"A bulb feels a difference. "</b>
      "The further apart its whiskers’ voltages are, the brighter it glows, up to 12 volts. "
      "If they’re equal, it’s dark. Drag a whisker to turn it."
    </li>
    <li>
      <b>"Current favors metal, and goes around glass. "</b>
      "Slide spoons and marbles about, and watch it swerve. Turn a spoon by the tip of its handle."
    </li>
    <li>
      <b>"Look closer. "</b>
      "“Current” shows the paths that it takes. In “Voltage”, each line joins places that have the "
      "same voltage, so a bulb that lies along one stays dark."
    </li>
    <li>
      <b>"Make a trick in the Workshop. "</b>
      "Start with just the eel, or press Copy to Workshop in another tab. Pick a bulb, and give it "
      "a sun to shine or a moon to stay dark. Tie down whatever your friend mustn’t move. "
      "In the Workshop, you can still move it all."
    </li>
    <li>
      <b>"Win it to keep it. "</b>
      "Press Try it, and once you’ve won, Keep it. Your trick gets a tab of its own, until you "
      "delete it. There’s room for eight."
    </li>
    <li>
      <b>"Your tanks are kept. "</b>
      "Each stays as you left it, until you win its trick or start over. "
      "A try ends when you leave it. If you start over or copy to the Workshop by mistake, press "
      "Undo before you change anything."
    </li>
  </ul>
}
