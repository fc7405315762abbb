// Runs the rig on the browser's audio thread, and carries the controls there and the readings back.
import browser
import sound
import worker { Kept }
import ./controls { Controls }
import ./output { Fader }
import ./power
import ./rig { Rig }
import ./session

// This is a port so that a test can play a browser that has no sound.
pub port Audio {
  is_supported() -> Bool
}

pub data BrowserAudio {}

pub BrowserAudio is Audio {
  fn is_supported(self) -> Bool { window.supports("AudioWorkletNode") }
}

const audible_rate = 48000

// Without sound, the strings are worked out on the page's own thread, so more coarsely.
const silent_rate = 12000

const exchange_interval = 12ms

// How far the browser's sound has got. It only ever moves on down this list, and a silence leaves
// it as it is. Once it's missing, the strings are played without it.
type Device = unopened | loading(AudioContext) | loaded(AudioContext) | missing

var device = Device.unopened
pub live has_no_sound = @device is :missing

live open_context = match @device {
  :loading(context) | :loaded(context) => some(context)
  :unopened | :missing => none
}

// A browser allows sound only after a click or a key press, so call this from a handler.
pub fn switch_on() {
  if @device is :unopened { @device = open_device() }
  power.start_loading()
  start_when_ready()
}

fn open_device() -> Device {
  if not Audio.is_supported() { return :missing }
  :loading(output.open_context(audible_rate) else return :missing)
}

// This alone decides that the sound is ready, and the rest of the page asks `power`.
action start_when_ready() {
  restart if running

  // A phone suspends the context for a call, and doesn't always resume it.
  if @open_context is some(context) and not await output.resume(context) { @device = :missing }
  await until @device is :loaded(_) | :missing
  session.start_playing()
}

// Otherwise the page would show a howl that nobody hears, and that might come back unasked.
task silence_when_interrupted {
  run while @open_context is not none

  context = @open_context else return
  loop {
    await output.wait_for_interruption(context)
    session.silence()
  }
}

task play_aloud {
  run while @open_context is not none

  context = @open_context else return
  var (node, rig) = await sound.keep(context, () => Rig(audible_rate), Rig.fill, channels: 2) else {
    @device = :missing
    return
  }

  fader = Fader(context, node)
  @device = :loaded(context)
  loop {
    await until power.is_on
    fader.fade_to(1.0, 0.001)
    await keep_in_touch(edit rig)

    // To stop dead would click, so the sound fades for a moment first.
    fader.fade_to(0.0, 0.005)
    await sleep(40ms)
    await rig.run((edit it) => it.follow(Controls { is_on: false }, []))
  }
}

// Returns at the next silence. This waits on a timer, since frames stop when the tab is hidden.
fn keep_in_touch(edit rig: Kept<Rig>) {
  spell = power.this_spell()
  while not spell.is_over() {
    orders = session.collect_orders()
    reading = await rig.run((edit it) => {
      it.follow(orders.controls, orders.strikes)
      it.reading()
    })

    if spell.is_over() { return }
    session.hear(reading)
    await sleep(exchange_interval)
  }
}

task play_silently {
  run while @has_no_sound and power.is_on

  var rig = Rig(silent_rate), last_frame = await Window.next_frame()
  loop {
    now = await Window.next_frame()
    frames = ((now - last_frame) / 1000.0 * F64(silent_rate)).to_int_clamped(0, silent_rate / 10)
    last_frame = now

    var block = List.filled(2 * frames, F32(0.0))
    orders = session.collect_orders()
    rig.follow(orders.controls, orders.strikes)
    rig.fill(edit block)
    session.hear(rig.reading())
  }
}
