// Listens for clicks, at the rate that the page plays at.
import ./air { Pose }
import ./amp { Gain }
import ./controls { Controls }
import ./guitar { Strike }
import ./hanging { Degrees, Hanging, Hook }
import ./pitch { Bend, Fret, StringIndex, Tuning }
import ./rig { Rig }
import ./rig_helpers { at, peak }
import ./setup { Pickup, Setup }
import ./speakers { Volume }

const rate = 48000

// A rig, and all that it has played since this was last cleared. The ears' samples alternate.
data Session { rig: Rig, controls: Controls, sound: List<F32> = [] }

fn Session.play_frames(edit self, frames: Int) {
  var block = List.filled(2 * frames, F32(0.0))
  @rig.fill(edit block)
  @sound.append(block)
}

// The page repeats its orders every 12 ms.
fn Session.play(edit self, time: Duration, strikes: [Strike] = []) {
  @rig.follow(@controls, strikes)
  for start in 0..time.ms() by 12 {
    @play_frames(min(12, time.ms() - start) * rate / 1000)
    @rig.follow(@controls, [])
  }
}

// The largest second difference since the last call, in either ear.
fn Session.take_edge(edit self) -> F64 {
  var edge = 0.0
  for i in 4..@sound.size {
    edge = max(edge, F64(@sound[i] - 2.0 * @sound[i - 2] + @sound[i - 4]).abs())
  }

  @sound.remove_range(0, @sound.size - 4)
  edge
}

fn Session.steady_edge(edit self) -> F64 {
  _ = @take_edge()
  @play(100ms)
  @take_edge()
}

fn Session.howl(self) -> Text { @rig.reading()?.howl()?.note.name() else "nothing" }

fn howling(controls: Controls) -> Session {
  var session = Session { rig: Rig(rate), controls }
  session.play(2s, strikes: [:tap])
  session
}

type Change =
  | mute(StringIndex)
  | mute_all
  | pickup(Pickup)
  | tuning(Tuning)
  | gain(Gain)
  | volume(Volume)
  | place(Hook, Degrees)
  | tape(Hook)
  | fret(StringIndex, Fret)
  | capo(Fret)
  | bend(Bend)

// Sets the controls, and returns the strikes to send with them.
fn Session.work(edit self, change: Change) -> List<Strike> {
  match change {
    :mute(string) => @controls.muted[string] = not @controls.muted[string]
    :mute_all => @controls.muted = [true; 6]
    :pickup(pickup) => @controls.setup.pickup = pickup
    :tuning(tuning) => @controls.setup.tuning = tuning
    :gain(gain) => @controls.gain = gain
    :volume(volume) => @controls.volume = volume
    :place(distance, degrees) => @controls.pose = Pose { distance, degrees }
    :tape(_) => return [:palm, :tap]
    :fret(string, fret) => @controls.setup.frets[string] = fret
    :capo(fret) => @controls.setup.capo = fret
    :bend(bend) => @controls.bend = bend
  }

  []
}

// Moves the guitar as the page does, for as long as a tape waits for it.
fn Session.travel(edit self, hook: Hook) {
  var hanging = Hanging()
  hanging.park(@controls.pose.distance)
  hanging.turn = @controls.pose.degrees
  for _ in 0..50 { hanging.advance(0.1, true) }
  hanging.park(hook)
  for _ in 0..75 {
    hanging.advance(0.012, true)
    @controls.pose = hanging.pose()
    @play(12ms)
  }
}

// How many times as sharp a change is as the steady sound before or after it, whichever is sharper.
fn Session.sharpness_of(edit self, change: Change) -> F64 {
  before = @steady_edge()
  if change is :tape(hook) { @travel(hook) }
  strikes = @work(change)
  @play(200ms, strikes: strikes)
  during = @take_edge()
  @play(1s)
  during / max(before, @steady_edge())
}

// A cycle of A4 takes 109 samples.
test "no control clicks in the A4 howl, wherever in its cycle it's worked" {
  set_time_limit(120s)
  change = each(Change.mute(3), :pickup(:bridge), :gain(0.0), :gain(11.0), :tape(0.95))
  steady = howling(at(0.8))
  expect steady.howl() == "A4"
  for frames in 0..109 by 19 {
    var session = copy steady
    session.play_frames(frames)
    expect session.sharpness_of(change) <= 2.0
    if change is :tape(_) { expect session.howl() == "E4" }
    if change is :mute(_) {
      expect session.howl() == "A4"
      expect session.rig.reading()?.strings[4].lead().activity == :feeding
    }
  }
}

test "no fret, capo or bend clicks in a howl, wherever in its cycle it's worked" {
  set_time_limit(120s)
  top_string = Controls { ..at(0.8), muted: [false, true, true, true, true, true] }
  (controls, change) = each(
    (Controls { ..top_string, setup: Setup { frets: [5, 0, 0, 0, 0, 0] } }, Change.fret(0, 4)),
    (at(0.8), Change.bend(-1.0)),
    (at(0.8), Change.bend(-12.0)),
    (Controls { ..at(0.8), bend: -12.0 }, Change.bend(0.0)),
    (at(0.8), Change.fret(3, 12)),
    (at(0.8), Change.capo(12)),
  )
  steady = howling(controls)
  expect steady.howl() != "nothing"
  for frames in 0..109 by 37 {
    var session = copy steady
    session.play_frames(frames)
    expect session.sharpness_of(change) <= 1.4
  }
}

// A change may wake other notes that come and go, so here it's compared with the sound just before
// it and just after it.
test "no control clicks, whatever is sounding" (
  setup: Setup,
  muted: [Bool; 6],
  hook: Hook,
  degrees: Degrees,
  gain: Gain,
  bend: Bend,
  moment: u8,
  change: Change,
) {
  set_time_limit(120s)
  var session = howling(Controls { ..at(hook, degrees: degrees), setup, muted, gain, bend })
  if change is :tape(goal) { session.travel(goal) }
  session.play_frames(moment)
  before = session.steady_edge()
  strikes = session.work(change)
  session.play(50ms, strikes: strikes)
  during = session.take_edge()
  expect during <= 2.0 * max(before, session.steady_edge())
}

test "each control is about as smooth as Silence, in low howls and high ones" {
  set_time_limit(120s)
  (hook, gain) = each((0.57, 7.0), (0.68, 11.0), (0.95, 4.0), (1.55, 9.0))
  steady = howling(Controls { ..at(hook), gain })
  expect steady.howl() != "nothing"
  var changes = List.filled_by(6, i => Change.mute(i))
  changes.append([:mute_all, :pickup(:neck), :pickup(:bridge), :tuning(:open_g), :tuning(:e_minor)])
  changes.append([:gain(0.0), :gain(11.0), :volume(0), :volume(100), :tape(0.8)])
  var sharp = List<Change>()
  for change in changes {
    var session = copy steady
    if session.sharpness_of(change) > 1.4 { sharp.push(change) }
  }

  expect sharp == []
}

test "changes that come on each other's heels don't click" {
  flurry: List<Change> = each(
    List.filled_by(6, i => Change.mute(i)),
    List.filled(7, Change.mute(3)),
    List.filled_by(9, i => Change.pickup(Pickup.all[i % 3])),
    List.filled_by(9, i => Change.gain(F64(i % 2) * 7.0)),
    List.filled_by(9, i => Change.bend(if i % 2 == 0 { -12.0 } else { 2.0 })),
    [Change.bend(-3.0), :mute(3), :fret(4, 2), :tuning(:dadgad), :capo(1), :pickup(:neck)],
    [Change.tuning(:open_g), :mute(3), :tape(0.8), :pickup(:bridge), :gain(5.0), :mute_all],
  )
  var session = howling(at(0.8))
  before = session.steady_edge()
  for change in flurry {
    strikes = session.work(change)
    session.play(12ms, strikes: strikes)
  }

  session.play(100ms)
  expect session.take_edge() <= 2.0 * before
}

fn Session.peak(self) -> F64 { peak(@sound.map(sample => F64(sample))) }

// The peaks here and below were measured with no smoothing at all.
test "a steady howl has its note and its loudness" {
  (hook, gain, note, loudness) =
    each((0.8, 7.0, "A4", 0.189), (0.57, 11.0, "D5", 0.157), (0.95, 4.0, "E4", 0.056))
  var session = howling(at(hook))
  session.controls.gain = gain
  session.play(3s)
  _ = session.steady_edge()
  session.play(100ms)
  expect session.howl() == note and session.peak().is_near(loudness, 0.001)
}

// What a strike adds to the sound in its first millisecond, while two other strings are ringing.
fn attack(strike: Strike, change: Change?) -> F64 {
  var plain = Session { rig: Rig(rate), controls: Controls { ..at(0.8, degrees: 90.0), gain: 2.0 } }
  plain.play(200ms, strikes: [:pluck(3), :pluck(4)])
  _ = plain.take_edge()
  others = if change is some(it) { plain.work(it) } else { [] }
  var struck = copy plain
  plain.play(1ms, strikes: others)
  struck.play(1ms, strikes: others + [strike])
  peak(List.filled_by(plain.sound.size, i => F64(struck.sound[i] - plain.sound[i])))
}

test "a tap or a pluck has its attack, even along with another control" {
  (strike, alone) = each((Strike.tap, 0.00447), (Strike.pluck(0), 0.0149))
  expect attack(strike, none).is_near(alone, alone / 100.0)
  for change in [Change.mute(3), :tuning(:e_minor), :gain(2.2), :tape(0.8)] {
    expect attack(strike, change) > 0.8 * alone
  }
}
