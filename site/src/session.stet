// Joins the rest of the state to the rig: its orders, what it was last heard to do, and silence.
import ./bar { Bar, Way }
import ./guitar { Strike }
import ./pitch { string_count }
import ./power
import ./reading { Reading }
import ./rig { Controls }
import ./settings
import ./strap
import ./striking

var bar = Bar()

// How long the amplifier has been on, for the things that are drawn in motion.
pub var seconds = 0.0

var last_heard: Reading? = none

// Nothing from before a silence is left to be shown after it.
tested claim power.is_on or @last_heard is none

// The bar is dead while the sound is off.
tested claim power.is_on or @bar == Bar()

pub live bend = @bar.bend

live controls = Controls {
  is_on: power.is_on,
  pose: strap.pose,
  gain: settings.gain,
  volume: settings.volume,
  setup: settings.setup,
  bend: @bend,
  muted: settings.muted,
}

pub live reading = Reading.shown(@last_heard, settings.setup, settings.muted, bend: @bend)
pub live string_notes = List.filled_by(string_count, i => settings.setup.note(i, 0, bend: @bend))
pub live howl = @reading.howl()

// The sound is ready. That jolts the guitar, so that there's something to hear at once.
pub fn start_playing() {
  if not power.is_loading { return }
  power.start_playing()
  striking.strike(:tap)
}

pub fn silence() {
  power.switch_off()
  striking.forget()
  @last_heard = none
  @bar = Bar()
}

pub data Orders { controls: Controls, strikes: List<Strike> }

pub fn collect_orders() -> Orders { Orders { controls: @controls, strikes: striking.collect() } }

// A reading that was already on its way when the sound was silenced is dropped.
pub fn hear(take reading: Reading?) {
  if power.is_on { @last_heard = reading }
}

pub fn press_bar_key(key: Str, way: Way) {
  if power.is_on { @bar.press_key(key, way) }
}

pub fn release_bar_key(key: Str) { @bar.release_key(key) }
pub fn release_bar_keys() { @bar.release_keys() }

pub fn grab_bar(pointer: Int, at: F64, is_on_handle: Bool) {
  if power.is_on { @bar.grab(pointer, at, is_on_handle) }
}

pub fn drag_bar(pointer: Int, to: F64) { @bar.drag(pointer, to) }
pub fn release_bar(pointer: Int) { @bar.release(pointer) }

// The browser has cancelled this pointer.
pub fn drop_bar(pointer: Int) {
  if @bar.is_held_by(pointer) { @bar.let_go() }
}

// A key or a button that's let go in another window, or during a drag of text, is never reported.
task let_go_of_bar_on_blur_or_drag {
  loop {
    await Window.wait_for(["blur", "dragstart", "dragend"])
    @bar.let_go()
  }
}

// Nor is a key that's let go in a menu. A finger keeps the bar, since any long press asks for one.
task release_bar_keys_on_menu {
  loop {
    await Window.wait_for(["contextmenu"])
    @bar.release_keys()
  }
}

task sway {
  var last_frame = await Window.next_frame()
  loop {
    now = await Window.next_frame()
    elapsed = (now - last_frame).clamp(1.0, 100.0) / 1000.0
    last_frame = now
    strap.advance(elapsed)
    @bar.advance(elapsed)
    if power.is_on { @seconds += elapsed }
  }
}

// Nobody can reach the Silence button of a tab that's hidden.
task silence_when_hidden {
  loop {
    await Window.wait_for(["visibilitychange"])
    if not Window.is_visible() { silence() }
  }
}
