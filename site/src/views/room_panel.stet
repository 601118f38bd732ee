// The panel that the row of tricks opens, with the tank and all that's round it.
import page
import widgets/tabs
import ../play
import ../screen

// If a page that's scrolled to its foot gets shorter, the browser scrolls it back, and the tank
// jumps. So this keeps the most height that it has had, until the room or the window changes.
pub view RoomPanel(children: view()) {
  var tallest = 0.0

  task keep_height {
    restart on play.room, screen.frame

    @tallest = 0.0
    loop {
      _ = await Window.next_frame()
      if page.rect(".room") is some(box) { @tallest = max(@tallest, box.height) }
    }
  }

  <tabs.Panel id="tricks" class="room" style.min-height="{@tallest}px">children()</tabs.Panel>
}
