// How brightly each bulb is glowing, and why.
import ../picking
import ../play
import ../rules/glow { Reading }
import ../rules/toy { Toy }
import ../rules/wording { signed_volts, volts }

pub view Meter() {
  live bulbs = play.tank.layout.all(:bulb)

  <section class="panel meter" aria-label="Bulb meter">
    <ul class="lamps">
      for bulb in @bulbs key bulb.number { <li><Lamp bulb={bulb}/></li> }
    </ul>
    if picking.metered_bulb is some(bulb) {
      <Whiskers title={bulb.title()} reading={play.tank.reading(bulb)}/>
    } else if @bulbs.is_empty() {
      <p>"There are no bulbs in the tank. Drop one in!"</p>
    } else {
      <p>"Pick a bulb to see the voltage at each of its whiskers."</p>
    }
  </section>
}

view Lamp(bulb: Toy) {
  live glow = play.tank.reading(bulb).glow()

  <button
    class="plain lamp"
    aria-label={bulb.title()}
    aria-pressed={picking.metered_bulb?.id() == bulb.id()}
    style.--hue={bulb.tint().hue}
    style.--glow={F64(@glow) / 100.0}
    on.click={picking.pick_toy(bulb.id())}
  >
    <i></i>
    "{@glow}%"
  </button>
}

view Whiskers(title: Str, reading: Reading) {
  <h2>{title}</h2>
  <dl class="whiskers">
    for (label, tenths) in [("One whisker", reading.first), ("The other", reading.second)]
        key label {
      <div>
        <dt>{label}</dt>
        <dd class.plus={tenths > 0} class.minus={tenths < 0}>{signed_volts(tenths)}</dd>
      </div>
    }
    <div><dt>"Difference"</dt><dd class="gap">{volts(reading.difference())}</dd></div>
  </dl>
  <p>{explain(reading, play.tank.battery.spark_left > 0)}</p>
}

fn explain(reading: Reading, is_sparking: Bool) -> Str {
  if not is_sparking { return "No spark, so no difference." }
  match reading.glow() {
    0 => "Equal voltages leave it dark."
    1..=24 => "A small difference: it’s dim."
    25..=69 => "A bigger difference: it glows."
    else => "A big difference: it blazes!"
  }
}
