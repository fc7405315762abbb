// The taps and plucks that the player has made, which wait here until the rig collects them.
import ./guitar { Strike, fresh_start }
import ./pitch { StringIndex }
import ./power
import ./settings
import ./strap

var strikes: List<Strike> = []

// The picture draws a new ring for each tap.
pub var taps = 0

// No strike is saved up while the sound loads, or left to be played after a silence.
tested claim power.is_playing or @strikes.is_empty()

pub fn strike(strike: Strike) {
  if not power.is_playing { return }
  @strikes.push(strike)
  if strike == :tap { @taps += 1 }
}

// A muted string's pluck isn't kept, or it might sound if the mute were lifted at once.
pub fn pluck(string: StringIndex) {
  claim before strike(struck) { struck == :pluck(string) }
  claim strike.calls.size == if old settings.muted[string] { 0 } else { 1 }

  if not settings.muted[string] { strike(:pluck(string)) }
}

// Stops the strings and taps the body, as the guitar arrives at a piece of tape.
pub fn strike_afresh() {
  proved require not strap.hanging.is_held()

  for part in fresh_start { strike(part) }
}

// Each strike is given out once.
pub fn collect() -> List<Strike> { replace(edit @strikes, []) }

pub fn forget() { @strikes.clear() }
