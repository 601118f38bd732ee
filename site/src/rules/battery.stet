// The eel's store of pulses. A tickle spends one on more spark, and so does keeping a spark going.
// An empty eel has to nap.

pub const capacity = 5

// These are in milliseconds, like every time in this file.
pub const spark_length = 6000
pub const fade_length = 800
pub const nap_length = 5000

pub type Percent = Int where 0 <= it <= 100
pub type Pulses = Int where 0 <= it <= capacity
pub type Mood = ready | sparking | napping

pub type Battery {
  pub readonly pulses: Pulses,
  pub readonly spark_left: Int,
  // What was left of the spark just after the latest pulse was spent.
  pub readonly spark_peak: Int,
  // This stops counting when the spark ends.
  pub readonly since_tickle: Int,
  pub readonly nap_left: Int,
}
  claim 0 <= @spark_left <= @spark_peak and spark_length <= @spark_peak <= 30_000
  claim 0 <= @nap_left <= nap_length
  // There's never more spark than the missing pulses have paid for.
  claim @spark_left <= (capacity - @pulses) * 6000
  // That goes for the part of it that has passed since the tickle, too.
  claim @spark_left == 0 or @since_tickle + @spark_left <= (capacity - @pulses) * 6000
  claim 0 <= @since_tickle <= 30_000
  // An eel has a nap ahead of it just when it's empty, so it can't stay empty for good.
  claim (@pulses == 0) == (@nap_left > 0)
  // Sparking isn't resting, so none of the nap passes until the last spark is over.
  claim if @pulses == 0 and @spark_left > 0 { @nap_left == nap_length }

// An eel that starts out empty has its whole nap ahead of it.
pub fn Battery.new(pulses: Pulses = capacity) -> Battery {
  claim result.pulses == pulses and result.spark_left == 0
  claim if pulses == 0 { result.nap_left == 5000 }

  nap_left = if pulses == 0 { nap_length } else { 0 }
  Battery { pulses, spark_left: 0, spark_peak: spark_length, since_tickle: spark_length, nap_left }
}

// Returns false if the eel is empty. A tickle during a spark adds to what's left of it.
pub fn Battery.tickle(edit self) -> ignorable Bool {
  claim result == (old @pulses > 0)
  claim if result {
    @pulses == old @pulses - 1 and @spark_left == old @spark_left + 6000
  }

  claim if result { @since_tickle == 0 }
  claim if not result { identical(self, old self) }

  if @pulses == 0 { return false }
  @since_tickle = 0
  @spend_pulse()
  true
}

// There's a spark that will have begun to fade after this time, and a pulse to spend on it.
pub spec fn Battery.is_due(self, time: Int) -> Bool { 0 < @spark_left < 800 + time and @pulses > 0 }

// How a drag that has lasted this long leaves a spark that was due to fade.
pub spec fn Battery.is_kept_from(self, before: Battery, time: Int) -> Bool {
  // The pulses pay for all of it, at six seconds each. When they run out, the whole nap follows.
  paid_left = before.spark_left + before.pulses * 6000 - time
  if paid_left <= -5000 { return @spark_left == 0 and @pulses == 5 }
  if paid_left <= 0 {
    return @spark_left == 0 and @pulses == 0 and @nap_left == 5000 + paid_left
  }

  // Only the last pulse's spark fades, and there are never seven seconds of it ahead.
  @spark_left + @pulses * 6000 == paid_left and min(800, paid_left) <= @spark_left < 7000
}

// Spends a pulse on a spark that's fading, or that would be after this time. It's no tickle, so the
// eel doesn't squirm.
pub fn Battery.keep_going(edit self, time: Size) {
  spec is_due = (old self).is_due(time)
  claim if is_due {
    @pulses == old @pulses - 1 and @spark_left == old @spark_left + 6000
  }

  claim if not is_due { identical(self, old self) }
  claim @since_tickle == old @since_tickle

  if @spark_left > 0 and @spark_left - time < fade_length and @pulses > 0 { @spend_pulse() }
}

fn Battery.spend_pulse(edit self) {
  proved require @pulses > 0 and (@spark_left > 0 or @since_tickle == 0)

  @pulses -= 1
  @spark_left += spark_length
  @spark_peak = @spark_left
  if @pulses == 0 { @nap_left = nap_length }
}

pub fn Battery.wait(edit self, time: Size) {
  // Waiting never starts a spark or stretches one.
  claim @spark_left == max(0, old @spark_left - time)

  // It never costs a pulse, and it brings them back only after the whole nap.
  spec has_rested = old @pulses == 0 and time >= old @spark_left + old @nap_left
  claim @pulses == if has_rested { capacity } else { old @pulses }
  claim if @pulses == 0 {
    @spark_left + @nap_left == old @spark_left + old @nap_left - time
  }

  sparking = min(time, @spark_left)
  @spark_left -= sparking
  @since_tickle += sparking
  if @pulses > 0 { return }
  @nap_left -= min(time - sparking, @nap_left)
  if @nap_left == 0 { @pulses = capacity }
}

// How much of its full voltage the eel is giving. A spark holds steady, and fades at its end.
pub fn Battery.strength(self) -> Percent {
  claim (result == 0) == (@spark_left == 0)
  claim if @spark_left >= fade_length { result == 100 }

  // The fade is even, to within one percent.
  claim if @spark_left < fade_length { 0 <= result * fade_length - @spark_left * 100 < fade_length }

  min(100, (@spark_left * 100).ceil_div(fade_length))
}

pub fn Battery.mood(self) -> Mood {
  if @spark_left > 0 { :sparking } else if @pulses == 0 { :napping } else { :ready }
}

pub fn Battery.after(take self, time: Size) -> Battery {
  @wait(time)
  self
}

// A slow screen and a fast one give the eel the same sparks and the same naps.
pub proof fn frame_rate_does_not_matter(battery: Battery, first: u32, second: u32) {
  claim battery.after(first).after(second) == battery.after(Int(first) + second)
}
