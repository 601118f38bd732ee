// The controls under the tank.
import icons { Icon }
import ../paint/electricity { Lens }
import ../picking
import ../play
import ../rules/room { free_play }
import ../rules/toy { Kind }
import ../screen
import ../touches
import ../undo

const degrees_a_click = 10.0

pub view Tray() {
  <div class="tray">
    if not play.room.has_goal() { <ToyBox/> }
    <PickedTools/>
    <div class="segmented" role="group" aria-label="What to show">
      for lens in Lens.all {
        <button aria-pressed={screen.lens == lens} on.click={screen.look_through(lens)}>
          {lens.title}
        </button>
      }
    </div>
  </div>
}

view ToyBox() {
  <div class="tools" role="group" aria-label="Toy box">
    for kind in Kind.all {
      <button
        aria-label="Add a {kind.name}"
        disabled={play.tank.layout.all(kind).size >= kind.most}
        on.click={touches.add_toy(kind)}
      >
        <Icon name={icons.plus}/>
        {kind.title}
      </button>
    }
    if play.room == free_play {
      <label class="switch">
        <input
          type="checkbox"
          role="switch"
          checked={play.tank.is_swimming}
          on.change={touches.set_swimming(checked)}
        />
        "Swim"
      </label>
    }
  </div>
}

view PickedTools() {
  live can_turn =
    picking.toy is some(toy) and toy.kind.can_turn() and play.tank.layout.hold_on(toy) != :tied

  <div class="tools" role="group" aria-label={picking.toy?.title() else "No toy is picked"}>
    <Tool
      label="Turn left"
      icon={icons.rotate_ccw}
      disabled={not @can_turn}
      on.click={touches.turn_picked(-degrees_a_click)}
    />
    <Tool
      label="Turn right"
      icon={icons.rotate_cw}
      disabled={not @can_turn}
      on.click={touches.turn_picked(degrees_a_click)}
    />
    if not play.room.has_goal() {
      <Tool
        label="Take it out"
        icon={icons.trash_2}
        disabled={picking.toy is none}
        on.click={touches.remove_picked()}
      />
    }
    <button on.click={undo.start_over()}>"Start over"</button>
    // Its place is kept free, so nothing moves under a finger as it comes and goes.
    <span id="undo" class="undo" tabindex="-1">
      if undo.is_on_offer { <button on.click={take_offer()}>"Undo"</button> }
    </span>
  </div>
}

// The button is about to go, so its place takes the focus. There, a second press does nothing.
fn take_offer() {
  undo.bring_back()
  Window.focus("undo")
}

// A button that shows only its icon, and has its label as a tooltip.
pub view Tool(label: Str, icon: icons.Drawing, ...button) {
  <button class="icon" aria-label={label} data-tip={label} ...><Icon name={icon}/></button>
}
