// Moves the tank on in every frame, and answers what comes of that: flares, a nap's end or a win.
import ./autosave
import ./play
import ./rules/flares { Flares }
import ./sound
import ./speech

// A hidden tab gets no frames, so a longer gap than this counts as this many milliseconds.
const longest_frame = 100

var flares = Flares {}

task keep_time {
  // An eel that was left empty doesn't ask for a tickle.
  if play.tank.battery.pulses == 0 { speech.hush() }
  var last_frame = (await Window.next_frame()).to_int_clamped()
  loop {
    now = (await Window.next_frame()).to_int_clamped()

    // Time runs slow on a very slow screen, but a held eel mustn't take longer to settle there.
    if now - last_frame > 2 * longest_frame { play.catch_up() }
    advance((now - last_frame).clamp(0, longest_frame))
    last_frame = now
  }
}

fn advance(time: Size) {
  (pulses, was_won) = (play.tank.battery.pulses, play.attempt.is_won())
  play.advance(time, Window.matches_media("(prefers-reduced-motion: reduce)"))
  autosave.at_any_change_of_pulses(pulses)
  glows = play.tank.layout.all(:bulb).map(bulb => (bulb.number, play.tank.reading(bulb).glow()))
  sound.chime(@flares.watch(glows))
  if play.attempt.is_won() and not was_won {
    autosave.at_win()
    sound.fanfare()
  }
}
