// What the player has chosen, and what the strings were last heard to do.
import ./amp { Gain }
import ./bar { Bar, Way }
import ./guitar { Strike }
import ./hanging { Hanging, Hook, rail_end, rail_start }
import ./pitch { Fret, StringIndex, Tuning, string_count }
import ./reading { Reading }
import ./rig { Controls }
import ./setup { Pickup, Setup }
import ./speakers { Volume }

const defaults = Controls {}

// It's loading from when it's switched on until the sound is ready.
type Power = off | loading | playing

var power = Power.off
pub live is_on = @power != :off
pub live is_playing = @power == :playing

pub var gain: Gain = defaults.gain
pub var volume: Volume = defaults.volume
pub var setup: Setup = defaults.setup
pub var muted: [Bool; 6] = defaults.muted
pub var hanging = Hanging()
var bar = Bar()

// How long the amplifier has been on, for the things that are drawn in motion.
pub var seconds = 0.0
pub var taps = 0

// This lets code that waits notice a silence that was over before it next looked.
pub var silences = 0

// These wait here until the rig collects them.
var strikes: List<Strike> = []
var last_heard: Reading? = none

// Nothing from before a silence is left to be played or shown after it.
tested claim @is_on or (@strikes.is_empty() and @last_heard is none)

// No strike is saved up while the sound loads.
tested claim @is_playing or @strikes.is_empty()

// The bar is dead while the sound is off.
tested claim @is_on or @bar == Bar()

pub live bend = @bar.bend
pub live pose = @hanging.pose()

live controls = Controls {
  is_on: @is_on,
  pose: @pose,
  gain: @gain,
  volume: @volume,
  setup: @setup,
  bend: @bend,
  muted: @muted,
}

pub live reading = Reading.shown(@last_heard, @setup, @muted, bend: @bend)
pub live string_notes = List.filled_by(string_count, i => @setup.note(i, 0, bend: @bend))
pub live howl = @reading.howl()

pub fn switch_on() { @power = :loading }

// The sound is ready. That jolts the guitar, so that there's something to hear at once.
pub fn start_playing() {
  if @power != :loading { return }
  @power = :playing
  strike(:tap)
}

pub fn silence() {
  @power = :off
  @silences += 1
  @strikes.clear()
  @last_heard = none
  @bar = Bar()
}

pub fn strike(strike: Strike) {
  if not @is_playing { return }
  @strikes.push(strike)
  if strike == :tap { @taps += 1 }
}

// A muted string's pluck isn't kept, or it might sound if the mute were lifted at once.
pub fn pluck(string: StringIndex) {
  claim before strike(struck) { struck == :pluck(string) }
  claim strike.calls.size == if old @muted[string] { 0 } else { 1 }

  if not @muted[string] { strike(:pluck(string)) }
}

// Stops the strings and taps the body, as the guitar arrives at a piece of tape.
pub fn strike_afresh() {
  proved require not @hanging.is_held()

  strike(:palm)
  strike(:tap)
}

pub data Orders { controls: Controls, strikes: List<Strike> }

// Each strike is given out once.
pub fn collect_orders() -> Orders {
  Orders { controls: @controls, strikes: replace(edit @strikes, []) }
}

// A reading that was already on its way when the sound was silenced is dropped.
pub fn hear(take reading: Reading?) {
  if @is_on { @last_heard = reading }
}

pub fn toggle_mute(string: StringIndex) { @muted[string] = not @muted[string] }
pub fn set_gain(value: Gain) { @gain = value }
pub fn set_volume(value: Volume) { @volume = value }
pub fn set_tuning(tuning: Tuning) { @setup.tuning = tuning }
pub fn set_pickup(pickup: Pickup) { @setup.pickup = pickup }
pub fn set_fret(string: StringIndex, fret: Fret) { @setup.frets[string] = fret }
pub fn open_strings() { @setup.frets = [0; 6] }
pub fn set_capo(fret: Fret) { @setup.capo = fret }

pub fn slide_to(meters: F64) { @hanging.hook = meters.clamp(rail_start, rail_end) }
pub fn turn_to(degrees: F64) { @hanging.turn = degrees.clamp(-180.0, 180.0) }
pub fn toggle_fan() { @hanging.is_fan_on = not @hanging.is_fan_on }
pub fn hold(meters: F64) { @hanging.hold(meters) }
pub fn let_go() { @hanging.let_go() }
pub fn park(hook: Hook) { @hanging.park(hook) }
pub fn shove() { @hanging.shove() }

pub fn press_bar_key(key: Str, way: Way) {
  if @is_on { @bar.press_key(key, way) }
}

pub fn release_bar_key(key: Str) { @bar.release_key(key) }
pub fn release_bar_keys() { @bar.release_keys() }

pub fn grab_bar(pointer: Int, at: F64, is_on_handle: Bool) {
  if @is_on { @bar.grab(pointer, at, is_on_handle) }
}

pub fn drag_bar(pointer: Int, to: F64) { @bar.drag(pointer, to) }
pub fn release_bar(pointer: Int) { @bar.release(pointer) }

// The browser has cancelled this pointer.
pub fn drop_bar(pointer: Int) {
  if @bar.is_held_by(pointer) { @bar.let_go() }
}

// A key or a button that's let go in another window, or during a drag of text, is never reported.
task let_go_of_bar_on_blur_or_drag {
  loop {
    await Window.wait_for(["blur", "dragstart", "dragend"])
    @bar.let_go()
  }
}

// Nor is a key that's let go in a menu. A finger keeps the bar, since any long press asks for one.
task release_bar_keys_on_menu {
  loop {
    await Window.wait_for(["contextmenu"])
    @bar.release_keys()
  }
}

task sway {
  var last_frame = await Window.next_frame()
  loop {
    now = await Window.next_frame()
    elapsed = (now - last_frame).clamp(1.0, 100.0) / 1000.0
    last_frame = now
    @hanging.advance(elapsed, @is_on)
    @bar.advance(elapsed)
    if @is_on { @seconds += elapsed }
  }
}

// Nobody can reach the Silence button of a tab that's hidden.
task silence_when_hidden {
  loop {
    await Window.wait_for(["visibilitychange"])
    if not Window.is_visible() { silence() }
  }
}
