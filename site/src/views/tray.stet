// The controls under the tank.
import ../paint/electricity { Lens }
import ../play

pub view Tray() {
  <div class="tray">
    <label class="swim">
      <input
        type="checkbox"
        role="switch"
        checked={play.tank.is_swimming}
        on.change={play.set_swimming(checked)}
      />
      "Swim"
    </label>
    <div class="segmented" role="group" aria-label="What to show">
      for lens in Lens.all {
        <button aria-pressed={play.lens == lens} on.click={play.look_through(lens)}>
          {lens.title}
        </button>
      }
    </div>
  </div>
}
