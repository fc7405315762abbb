// What the player has chosen, and what the strings were last heard to do.
import ./amp { Gain }
import ./guitar { Strike }
import ./hanging { Hanging }
import ./pitch { StringIndex }
import ./reading { Reading }
import ./rig { Controls }
import ./setup { Setup }
import ./speakers { Volume }

const defaults = Controls {}

pub var is_on = false
pub var gain: Gain = defaults.gain
pub var volume: Volume = defaults.volume
pub var setup: Setup = defaults.setup
pub var muted: [Bool; 6] = defaults.muted
pub var hanging = Hanging()

// These wait here until the rig collects them.
var strikes: List<Strike> = []
var last_heard: Reading? = none

pub live pose = @hanging.pose()

pub live controls = Controls {
  is_on: @is_on,
  pose: @pose,
  gain: @gain,
  volume: @volume,
  setup: @setup,
  muted: @muted,
}

pub live reading = @last_heard else Reading.at_rest(@setup, @muted)
pub live howl = @reading.howl()

// Switching on jolts the guitar, so that there's something to hear at once.
pub fn switch_on() {
  @is_on = true
  strike(:tap)
}

pub fn silence() {
  @is_on = false
  @strikes.clear()
  @last_heard = none
}

pub fn strike(strike: Strike) {
  if @is_on { @strikes.push(strike) }
}

pub fn collect_strikes() -> List<Strike> { replace(edit @strikes, []) }

// A reading that was already on its way when the sound was silenced is dropped.
pub fn hear(take reading: Reading?) {
  if @is_on { @last_heard = reading }
}

pub fn toggle_mute(string: StringIndex) { @muted[string] = not @muted[string] }

task sway {
  var last_frame = await Window.next_frame()
  loop {
    now = await Window.next_frame()
    @hanging.advance((now - last_frame).clamp(1.0, 100.0) / 1000.0, @is_on)
    last_frame = now
  }
}

// Nobody can reach the Silence button of a tab that's hidden.
task silence_when_hidden {
  loop {
    await Window.wait_for(["visibilitychange"])
    if not Window.is_visible() { silence() }
  }
}
