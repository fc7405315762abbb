// Working the whammy bar, by pointer or by key. bar.stet has the rules.
import ./bar { Bar, Way }
import ./pitch { Bend, highest_bend, lowest_bend }
import ./power

var bar = Bar()
pub live bend = @bar.bend

// The bar is dead while the sound is off.
tested claim power.is_on or @bar == Bar()

pub fn reset() { @bar = Bar() }
pub fn advance(seconds: F64) { @bar.advance(seconds) }

// The scale has a cell for each whole semitone, whose middle is that bend.
pub const cells = highest_bend - lowest_bend + 1.0

// Half of the handle's width, in pixels.
const handle_reach = 18.0

pub fn share_of(bend: Bend) -> F64 { (bend - lowest_bend + 0.5) / cells }

// In these, the event has to be the scale's own, since its width gives the semitones.
fn semitones_at(event: PointerEvent) -> F64 { event.x / event.width * cells - 0.5 + lowest_bend }

pub fn grab(event: PointerEvent) {
  if event.button != 0 or not power.is_on { return }
  is_on_handle = (event.x - share_of(@bend) * event.width).abs() <= handle_reach
  @bar.grab(event.id, semitones_at(event), is_on_handle)
}

pub fn drag(event: PointerEvent) { @bar.drag(event.id, semitones_at(event)) }
pub fn release(event: PointerEvent) { @bar.release(event.id) }

// Unlike a release, this lets go of the keys too.
pub fn cancel(event: PointerEvent) {
  if @bar.is_held_by(event.id) { @bar.let_go() }
}

pub fn press_key(event: KeyEvent, way: Way) {
  if power.is_on and not event.repeat { @bar.press_key(name_of(event), way) }
}

pub fn release_key(event: KeyEvent) {
  // A Mac doesn't report the keys that are let go while Command is down.
  if event.key == "Meta" { @bar.release_keys() }
  @bar.release_key(name_of(event))
}

// What a key types may change while it's held, as when Shift goes down.
fn name_of(event: KeyEvent) -> Text {
  if event.code.is_empty() { event.key.lower_ascii() } else { event.code }
}

// A key or a button that's let go in another window, or during a drag of text, is never reported.
task let_go_on_blur_or_drag {
  loop {
    await Window.wait_for(["blur", "dragstart", "dragend"])
    @bar.let_go()
  }
}

// Nor is a key that's let go in a menu. A finger keeps the bar, since any long press asks for one.
task release_keys_on_menu {
  loop {
    await Window.wait_for(["contextmenu"])
    @bar.release_keys()
  }
}
