// Runs the rig on the browser's audio thread, and carries the controls there and the readings back.
import browser
import sound
import worker { Kept }
import ./output { Fader }
import ./rig { Controls, Rig }
import ./session

// This is a port so that a test can play a browser that has no sound.
pub port Audio {
  is_supported() -> Bool
}

pub data BrowserAudio {}

pub BrowserAudio is Audio {
  fn is_supported(self) -> Bool { window.supports("AudioWorkletNode") }
}

const audible_rate = 48000

// Without sound, the strings are worked out on the page's own thread, so more coarsely.
const silent_rate = 12000

const exchange_interval = 12ms

var audio: AudioContext? = none
var has_loaded = false
pub var has_no_sound = false

// A browser allows sound only after a click or a key press, so call this from a handler.
pub fn switch_on() {
  if @audio is none and not @has_no_sound {
    @audio = open_context()
    @has_no_sound = @audio is none
  }

  session.switch_on()
  start_when_ready()
}

fn open_context() -> AudioContext? {
  if not Audio.is_supported() { return none }
  output.open_context(audible_rate)
}

action start_when_ready() {
  restart if running

  // A phone suspends the context for a call, and doesn't always resume it.
  if @audio is some(context) and not @has_no_sound and not await output.resume(context) {
    @has_no_sound = true
  }

  await until @has_loaded or @has_no_sound
  session.start_playing()
}

// Otherwise the page would show a howl that nobody hears, and that might come back unasked.
task silence_when_interrupted {
  run while @audio is not none and not @has_no_sound

  context = @audio else return
  loop {
    await output.wait_for_interruption(context)
    session.silence()
  }
}

task play_aloud {
  run while @audio is not none and not @has_no_sound

  context = @audio else return
  var (node, rig) = await sound.keep(context, () => Rig(audible_rate), Rig.fill, channels: 2) else {
    @has_no_sound = true
    return
  }

  fader = Fader(context, node)
  @has_loaded = true
  loop {
    await until session.is_on
    fader.fade_to(1.0, 0.001)
    await keep_in_touch(edit rig)

    // To stop dead would click, so the sound fades for a moment first.
    fader.fade_to(0.0, 0.005)
    await sleep(40ms)
    await rig.run((edit it) => it.follow(Controls { is_on: false }, []))
  }
}

// Returns at the next silence. This waits on a timer, since frames stop when the tab is hidden.
fn keep_in_touch(edit rig: Kept<Rig>) {
  silences = session.silences
  while session.silences == silences {
    orders = session.collect_orders()
    reading = await rig.run((edit it) => {
      it.follow(orders.controls, orders.strikes)
      it.reading()
    })

    if session.silences != silences { return }
    session.hear(reading)
    await sleep(exchange_interval)
  }
}

task play_silently {
  run while @has_no_sound and session.is_on

  var rig = Rig(silent_rate), last_frame = await Window.next_frame()
  loop {
    now = await Window.next_frame()
    frames = ((now - last_frame) / 1000.0 * F64(silent_rate)).to_int_clamped(0, silent_rate / 10)
    last_frame = now

    var block = List.filled(2 * frames, F32(0.0))
    orders = session.collect_orders()
    rig.follow(orders.controls, orders.strikes)
    rig.fill(edit block)
    session.hear(rig.reading())
  }
}
