// How the whammy bar moves: with a pointer, under the keys, or back to rest on its spring.
import ./pitch { Bend, highest_bend, lowest_bend }

pub type Way = down | up

// These are in semitones a second.
const key_speed = 12.0
const spring_speed = 120.0

// `offset` is how many semitones the bar is above the pointer that holds it.
data Hand { pointer: Int, offset: F64 }

pub type Bar {
  pub readonly bend: Bend = 0.0,
  hand: Hand? = none,
  // The keys that are held on it, by name.
  keys: Map<Text, Way> = Map(),
}

pub fn Bar.new() -> Bar { Bar {} }

pub spec fn Bar.is_free(self) -> Bool { @hand is none and @keys.is_empty() }
pub fn Bar.is_held_by(self, pointer: Int) -> Bool { @hand?.pointer == pointer }

pub fn Bar.press_key(edit self, key: Str, way: Way) { @keys[key] = way }
pub fn Bar.release_key(edit self, key: Str) { _ = @keys.swap_remove(key) }
pub fn Bar.release_keys(edit self) { @keys.clear() }

// It follows one pointer at a time. A press on its handle doesn't move it, and one elsewhere does.
pub fn Bar.grab(edit self, pointer: Int, at: F64, is_on_handle: Bool) {
  if @hand is not none { return }
  @hand = Hand { pointer, offset: if is_on_handle { @bend - at } else { 0.0 } }
  @drag(pointer, at)
}

pub fn Bar.drag(edit self, pointer: Int, to: F64) {
  claim old @is_held_by(pointer) or identical(self, old self)

  if @hand is some(hand) and hand.pointer == pointer { @move_to(to + hand.offset) }
}

pub fn Bar.release(edit self, pointer: Int) {
  if @is_held_by(pointer) { @hand = none }
}

// Whatever held it has to take it afresh.
pub fn Bar.let_go(edit self) {
  claim @is_free() and @bend == old @bend

  self = Bar { bend: @bend }
}

// Moves on by a frame.
pub fn Bar.advance(edit self, seconds: F64) {
  require 0.0 < seconds <= 0.1

  claim identical(self, Bar { ..old self, bend: @bend })

  // No key moves it while a pointer holds it, or while another key pushes the other way.
  claim if @hand is not none or (@is_pushed(:down) and @is_pushed(:up)) { @bend == old @bend }

  // Let go, it comes 120 semitones a second nearer to rest, and stops exactly there.
  claim if @is_free() {
    @bend == 0.0 or @bend.abs() <= old @bend.abs() - 120.0 * seconds + 1e-9
  }

  if @hand is not none { return }
  match (@is_pushed(:down), @is_pushed(:up)) {
    (true, true) => {}
    (true, false) => @move_to(@bend - key_speed * seconds)
    (false, true) => @move_to(@bend + key_speed * seconds)
    (false, false) => @bend -= @bend.clamp(-spring_speed * seconds, spring_speed * seconds)
  }
}

fn Bar.is_pushed(self, way: Way) -> Bool { @keys.any((_, pushed) => pushed == way) }
fn Bar.move_to(edit self, semitones: F64) { @bend = semitones.clamp(lowest_bend, highest_bend) }
