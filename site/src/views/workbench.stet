// The controls for making a trick, which are under the tray.
import icons { Icon }
import ../play

pub view Workbench() {
  <div class="tray workbench">
    if play.room != :workshop {
      <button on.click={copy_to_workshop()}><Icon name={icons.hammer}/>"Copy to Workshop"</button>
    }
  </div>
}

// The button is about to go, so the tank takes the focus. There, a second press does nothing.
fn copy_to_workshop() {
  play.copy_to_workshop()
  Window.focus("tank")
}
