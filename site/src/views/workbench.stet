// The controls for making a trick, which are under the tray.
import icons { Icon }
import widgets/dialog
import ../picking
import ../play
import ../rooms
import ../rules/own { OwnTrick }
import ../rules/toy { Kind, Tether, Toy, Wish }
import ../touches

pub view Workbench() {
  <div class="tray workbench">
    if play.room == :workshop {
      <Ties/>
    } else if play.room is :trial(_) {
      <button on.click={end_try()}><Icon name={icons.arrow_left}/>"Back to Workshop"</button>
    } else {
      <button on.click={copy_to_workshop()}><Icon name={icons.hammer}/>"Copy to Workshop"</button>
      if play.room is :own(trick) {
        <button on.click={ask_to_delete(trick)}><Icon name={icons.trash_2}/>"Delete"</button>
      }
    }
  </div>
}

view Ties() {
  <label class="switch">
    <input
      type="checkbox"
      role="switch"
      checked={play.tank.layout.is_eel_tied}
      on.change={touches.set_eel_tied(checked)}
    />
    "Tie the eel"
  </label>
  if picking.toy is some(toy) {
    <div class="picked">
      <span>"{toy.title()}:"</span>
      <div class="segmented" role="group" aria-label="Tie of {toy.title()}">
        for tether in Tether.all {
          title = title_of(toy.kind, tether) else continue
          <button
            aria-pressed={toy.tether == tether}
            on.click={touches.set_tether(toy.id(), tether)}
          >
            {title}
          </button>
        }
      </div>
      if toy.kind == :bulb {
        <div class="segmented" role="group" aria-label="Wish of {toy.title()}">
          <WishButton bulb={toy} wish={Wish.bright}><Icon name={icons.sun}/>"Sun"</WishButton>
          <WishButton bulb={toy} wish={Wish.dark}><Icon name={icons.moon}/>"Moon"</WishButton>
          <WishButton bulb={toy} wish={none}>"No wish"</WishButton>
        </div>
      }
    </div>
  }
}

view WishButton(bulb: Toy, wish: Wish?, children: view()) {
  <button aria-pressed={bulb.wish == wish} on.click={touches.set_wish(bulb.id(), wish)}>
    children()
  </button>
}

table title_of(kind: Kind, tether: Tether) -> Str? {
  :bulb | :loose   => "Float"
  :bulb | :swivels => "Swivel"
  _     | :loose   => "Loose"
  _     | :swivels => none
  _     | :tied    => "Tied"
}

// The button is about to go, so the tank takes the focus. There, a second press does nothing.
fn copy_to_workshop() {
  rooms.copy_to_workshop()
  Window.focus("tank")
}

fn end_try() {
  rooms.begin(:workshop)
  Window.focus("tank")
}

pub action ask_to_delete(trick: OwnTrick) {
  skip if running

  is_sure = await dialog.confirm(
    "Delete “{trick.name}”?",
    detail: "Its star and its tank go too. This can’t be undone.",
    accept: "Delete it",
    is_destructive: true,
  )
  if is_sure {
    rooms.delete(trick)
    Window.focus("tank")
  }
}
