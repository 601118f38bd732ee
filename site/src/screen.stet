// How the tank is shown.
import ./paint/electricity { Lens }
import ./play
import ./rules/frame { Frame }
import ./rules/room { Room }

pub var lens = first_lens(play.room)

// The canvas's size, in its own pixels.
pub var frame = Frame { width: 0.0, height: 0.0 }

pub fn look_through(lens: Lens) { @lens = lens }

pub fn resize(frame: Frame) { @frame = frame }

// The lullaby is easiest with the lines of equal voltage in sight.
pub fn first_lens(room: Room) -> Lens {
  if room == :given(:lullaby) { :voltage } else { :current }
}
