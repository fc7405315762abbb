// Listens for clicks, at the rate that the page plays at.
import ./amp { Gain }
import ./guitar { Strike }
import ./hanging { Hanging, Hook }
import ./pitch { StringIndex }
import ./playing { at }
import ./rig { Controls, Rig }
import ./setup { Pickup }

const rate = 48000

// A rig, and all that it has played since this was last cleared. The ears' samples alternate.
data Session { rig: Rig, controls: Controls, sound: List<F32> = [] }

fn Session.play_frames(edit self, frames: Int) {
  var block = List.filled(2 * frames, F32(0.0))
  @rig.fill(edit block)
  @sound.append(block)
}

// The page repeats its orders every 12 ms.
fn Session.play(edit self, time: Duration, strikes: [Strike] = []) {
  @rig.follow(@controls, strikes)
  for start in 0..time.ms() by 12 {
    @play_frames(min(12, time.ms() - start) * rate / 1000)
    @rig.follow(@controls, [])
  }
}

// The largest second difference since the last call, in either ear.
fn Session.take_edge(edit self) -> F64 {
  var edge = 0.0
  for i in 4..@sound.size {
    edge = max(edge, F64(@sound[i] - 2.0 * @sound[i - 2] + @sound[i - 4]).abs())
  }

  @sound.remove_range(0, @sound.size - 4)
  edge
}

fn Session.steady_edge(edit self) -> F64 {
  _ = @take_edge()
  @play(100ms)
  @take_edge()
}

fn Session.howl(self) -> Text { @rig.reading()?.howl()?.note.name() else "nothing" }

fn howling(controls: Controls) -> Session {
  var session = Session { rig: Rig(rate), controls }
  session.play(2s, strikes: [:tap])
  session
}

type Change = mute(StringIndex) | pickup(Pickup) | gain(Gain) | tape(Hook)

fn Session.make(edit self, change: Change) {
  match change {
    :mute(string) => @controls.muted[string] = not @controls.muted[string]
    :pickup(pickup) => @controls.setup.pickup = pickup
    :gain(gain) => @controls.gain = gain
    :tape(hook) => {
      @travel(hook)
      @rig.follow(@controls, [:palm, :tap])
    }
  }
}

// Moves the guitar as the page does, for as long as a tape waits for it.
fn Session.travel(edit self, hook: Hook) {
  var hanging = Hanging()
  hanging.park(@controls.pose.distance)
  hanging.turn = @controls.pose.degrees
  for _ in 0..50 { hanging.advance(0.1, true) }
  hanging.park(hook)
  for _ in 0..75 {
    hanging.advance(0.012, true)
    @controls.pose = hanging.pose()
    @play(12ms)
  }
}

// How many times as sharp a change is as the steady sound before or after it, whichever is sharper.
fn Session.sharpness_of(edit self, change: Change) -> F64 {
  before = @steady_edge()
  @make(change)
  @play(200ms)
  during = @take_edge()
  @play(1s)
  during / max(before, @steady_edge())
}

// A cycle of A4 takes 109 samples.
test "no control clicks in the A4 howl, wherever in its cycle it's worked" {
  set_time_limit(120s)
  change = each(Change.mute(3), :pickup(:bridge), :gain(0.0), :gain(11.0), :tape(0.95))
  steady = howling(at(0.8))
  expect steady.howl() == "A4"
  for frames in 0..109 by 19 {
    var session = copy steady
    session.play_frames(frames)
    expect session.sharpness_of(change) <= 2.0
    if change is :tape(_) { expect session.howl() == "E4" }
    if change is :mute(_) {
      expect session.howl() == "A4"
      expect session.rig.reading()?.strings[4].lead().activity == :feeding
    }
  }
}
