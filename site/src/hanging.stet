// How the guitar moves. Its strap hangs from a hook that slides along a rail, and it swings toward
// the amplifier and twists about the strap.
import math { tau }
import ./air { Distance, Pose, farthest, nearest }

// Where the hook can be, in meters from the amplifier.
pub const rail_start = 0.5
pub const rail_end = 1.9
pub type Hook = F64 where rail_start <= it <= rail_end

// How far the guitar can swing from under its hook, in meters.
pub const reach = 0.35

// A strap winds only half a turn either way.
pub type Degrees = F64 where -180.0 <= it <= 180.0

// Something that's pulled back to zero, and overshoots.
data Sway { offset: F64 = 0.0, speed: F64 = 0.0 }

// `period` is the seconds that a whole swing takes, and `drag` is how fast it's slowed.
data Spring { period: F64, drag: F64 }

// These are slower than a real strap, so that each overtone has time to bloom.
const swinging = Spring { period: 4.6, drag: 0.4 }
const twisting = Spring { period: 6.2, drag: 0.5 }
const steadied = Spring { period: 1.0, drag: 12.0 }

fn Sway.advance(edit self, seconds: F64, spring: Spring, lean: F64) {
  stiffness = (tau / spring.period).powi(2)
  @speed += (stiffness * (lean - @offset) - spring.drag * @speed) * seconds
  @offset += @speed * seconds
}

fn Sway.stop_at(edit self, low: F64, high: F64) {
  if not (low <= @offset <= high) { self = Sway { offset: @offset.clamp(low, high) } }
}

// Where a hand is holding the guitar, and where that was in the last frame.
data Hand { at: Distance, before: Distance }

// A tape parks the guitar, and that's on until a drag or a shove calls it off. If a hand is holding
// the guitar, the parking waits for it to let go.
type Parking = off | waiting_for_hand | on

pub type Hanging {
  // Where the player has put the hook and turned the strap. The guitar glides there.
  pub hook: Hook = 1.15,
  pub turn: Degrees = 15.0,
  pub is_fan_on: Bool = true,
  pub readonly hook_now: Hook = 1.15,
  turn_now: F64 = 15.0,
  swing: Sway = Sway {},
  twist: Sway = Sway {},
  hand: Hand? = none,
  parking: Parking = :off,
  pub readonly fan_seconds: F64 = 0.0,
}
  // A held guitar is at the hand, and its strap isn't stretched, so it has nowhere to snap to.
  claim if @hand is some(hand) {
    (@hook_now + @swing.offset - hand.at).abs() <= rounding
      and @swing.offset.abs() <= reach + rounding
  }
  // A parking waits just as long as a hand is holding it.
  claim @parking == :off or (@parking == :waiting_for_hand) == (@hand is not none)
  // Only a hand takes hold of it or lets it go.
  claim every method except [hold, let_go] { @hand?.at == old @hand?.at }

const rounding = 1e-9

pub fn Hanging.new() -> Hanging { Hanging {} }

pub fn Hanging.is_held(self) -> Bool { @hand is not none }

// It has been sent somewhere since the hand that's holding it last moved.
pub fn Hanging.is_held_back(self) -> Bool {
  @parking == :waiting_for_hand or (@is_held() and @hook != @hook_now)
}

// Whether a parking is on, and neither another place for the hook nor the fan has overruled it.
pub fn Hanging.is_parking_at(self, hook: Hook) -> Bool {
  @parking == :on and @hook == hook and not @is_fan_on
}

pub fn Hanging.pose(self) -> Pose {
  Pose {
    distance: (@hook_now + @swing.offset).clamp(nearest, farthest),
    degrees: @turn_now + @twist.offset,
  }
}

// Moves on by a frame. The fan shares the amplifier's plug, so it blows only while there's power.
pub fn Hanging.advance(edit self, seconds: F64, has_power: Bool) {
  require 0.0 < seconds <= 0.1

  glide = 1.0 - (-9.0 * seconds).exp()
  if @parking != :waiting_for_hand { @hook_now += (@hook - @hook_now) * glide }
  @turn_now += (@turn - @turn_now) * glide

  is_blowing = @is_fan_on and has_power
  if is_blowing { @fan_seconds += seconds }
  (push, spin) = if is_blowing { draft(@fan_seconds) } else { (0.0, 0.0) }
  is_steadied = @parking != :off and not is_blowing
  @twist.advance(seconds, if is_steadied { steadied } else { twisting }, spin)

  if @hand is some(hand) {
    // The swing remembers the hand's speed, so that the guitar can be thrown.
    @swing.speed += ((hand.at - hand.before) / seconds - @swing.speed) * glide
    @hand = Hand { ..hand, before: hand.at }
    (@hook_now, @swing.offset) = strap_to(hand.at, @hook_now)
  } else {
    @swing.advance(seconds, if is_steadied { steadied } else { swinging }, push)
    @swing.stop_at(max(-reach, nearest - @hook_now), reach)
  }
}

// How far the fan's draft leans the guitar, in meters, and turns it, in degrees. The periods have
// no common measure, so it never quite repeats.
fn draft(seconds: F64) -> (F64, F64) {
  (
    0.23 * (tau * seconds / 17.3).sin() + 0.04 * (tau * seconds / 8.7).sin(),
    20.0 * (tau * seconds / 13.1).sin(),
  )
}

// Holds the guitar at a distance, which calls off any parking. Pulling it further than it can swing
// drags the hook along.
pub fn Hanging.hold(edit self, distance: F64) {
  require distance.is_finite()

  claim @hand?.at == distance.clamp(nearest, farthest) and @is_held()

  hand = distance.clamp(nearest, farthest)
  @hand = Hand { at: hand, before: @hand?.before else @pose().distance }

  // A parking that was still waiting is forgotten, so the hook doesn't go where that sent it.
  wanted = if @parking == :waiting_for_hand { @hook_now } else { @hook }
  @parking = :off
  (hook, offset) = strap_to(hand, wanted)
  (@hook, @hook_now, @swing.offset) = (hook, hook, offset)
}

// The nearest that a hand lets the hook be to where it's wanted, and the hand's offset from there.
fn strap_to(hand: Distance, wanted: Hook) -> (Hook, F64) {
  claim (result.0 + result.1 - hand).abs() <= rounding and result.1.abs() <= reach + rounding

  hook = wanted.clamp(hand - reach, hand + reach).clamp(rail_start, rail_end)
  (hook, hand - hook)
}

const fastest_throw = 0.6

pub fn Hanging.let_go(edit self) {
  claim if old @hand is some(hand) { (@pose().distance - hand.at).abs() <= rounding }

  if @hand.take() is none { return }
  if @parking == :waiting_for_hand { @parking = :on }
  @swing.speed = @swing.speed.clamp(-fastest_throw, fastest_throw)
}

// Gives it a shove, the way that it's already going.
pub fn Hanging.shove(edit self) {
  @parking = :off
  @swing.speed = if @swing.speed < 0.0 { -0.42 } else { 0.42 }
  @twist.speed = if @twist.speed < 0.0 { -25.0 } else { 25.0 }
}

// Brings it to a standstill under a new place for the hook.
pub fn Hanging.park(edit self, hook: Hook) {
  @hook = hook
  @is_fan_on = false
  @parking = if @is_held() { :waiting_for_hand } else { :on }
}
