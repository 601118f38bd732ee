// The eel's stored pulses, and the button that spends one.
import icons { Icon }
import ../double_tap
import ../play
import ../rules/battery { Battery, capacity, nap_length }
import ../touches

pub view Tickler() {
  live store = play.tank.battery
  live pulses = @store.pulses

  <section class="panel tickler" aria-label="The eel">
    <div class="charge">
      <div class="pulses" role="img" aria-label="{@pulses} of {capacity} pulses">
        for pulse in 0..capacity {
          <span class.stored={pulse < @pulses}><Icon name={icons.zap}/></span>
        }
      </div>
      <div class="timer {@store.mood().name}">
        <div style.width="{timer_percent(@store).round_to(1)}%"></div>
      </div>
      <p role="status">{describe(@store)}</p>
    </div>
    // It isn't `disabled`, which would take the keyboard's focus away at every nap.
    <button
      id="tickle"
      class="primary tickle"
      aria-disabled={@pulses == 0}
      on.click={if not double_tap.is_second_half(event) { touches.tickle() }}
      on.keydown={if event.key == "Enter" and event.repeat { event.prevent_default() }}
    >
      <Icon name={icons.feather}/>
      "Tickle"
    </button>
  </section>
}

// Each spent pulse fills the bar, which runs down with the spark. It fills up again with a nap.
fn timer_percent(store: Battery) -> F64 {
  match store.mood() {
    :ready => 0.0
    :sparking => F64(store.spark_left) * 100.0 / F64(store.spark_peak)
    :napping => 100.0 - F64(store.nap_left) * 100.0 / nap_length
  }
}

fn describe(store: Battery) -> Text {
  left = "{store.pulses.with_noun("pulse", "pulses")} left."
  match store.mood() {
    :ready => left
    :sparking if store.pulses == 0 => "Last spark! Then a nap."
    :sparking => "Sparking! {left}"
    :napping => "Empty. The eel must rest."
  }
}
