// Joins the rest of the state to the rig: its orders, what it was last heard to do, and silence.
import ./bending
import ./controls { Controls }
import ./guitar { Strike }
import ./pitch { string_count }
import ./power
import ./reading { Reading }
import ./settings
import ./strap
import ./striking

var last_heard: Reading? = none

// Nothing from before a silence is left to be shown after it.
tested claim power.is_on or @last_heard is none

live controls = Controls {
  is_on: power.is_on,
  pose: strap.pose,
  gain: settings.gain,
  volume: settings.volume,
  setup: settings.setup,
  bend: bending.bend,
  muted: settings.muted,
}

pub live reading = Reading.shown(@last_heard, settings.setup, settings.muted, bend: bending.bend)

pub live string_notes =
  List.filled_by(string_count, i => settings.setup.note(i, 0, bend: bending.bend))

pub live howl = @reading.howl()

// The sound is ready. That jolts the guitar, so that there's something to hear at once.
pub fn start_playing() {
  if not power.is_loading { return }
  power.start_playing()
  striking.strike(:tap)
}

pub fn silence() {
  power.switch_off()
  striking.forget()
  @last_heard = none
  bending.reset()
}

pub data Orders { controls: Controls, strikes: List<Strike> }

pub fn collect_orders() -> Orders { Orders { controls: @controls, strikes: striking.collect() } }

// A reading that was already on its way when the sound was silenced is dropped.
pub fn hear(take reading: Reading?) {
  if power.is_on { @last_heard = reading }
}

// Nobody can reach the Silence button of a tab that's hidden.
task silence_when_hidden {
  loop {
    await Window.wait_for(["visibilitychange"])
    if not Window.is_visible() { silence() }
  }
}
