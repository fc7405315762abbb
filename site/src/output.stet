// The last stretch, from the rig to the device's loudspeakers. It comes after the limiter, so it
// may turn the sound down and never up. package.stet keeps every other module away from Web Audio.
import browser

pub fn open_context(rate: Int) -> AudioContext? {
  AudioContext(sample_rate: rate) catch _ { return none }
}

// Returns false if the browser won't play.
pub fn resume(context: AudioContext) -> Bool {
  if context.state == :running { return true }
  await context.resume() catch _ { return false }
  true
}

pub fn wait_for_interruption(context: AudioContext) {
  loop {
    _ = await context.next_statechange()
    if context.state != :running { return }
  }
}

pub type Fader { context: AudioContext, node: GainNode }

// Puts a fader, which starts closed, between a source and the loudspeakers.
pub fn Fader.new(context: AudioContext, source: AudioNode) -> Fader {
  node = GainNode(context, gain: 0.0)
  source.connect(node)
  node.connect(context.destination)
  Fader { context, node }
}

// Eases toward a level, and gets about two thirds of the way in `seconds`.
pub fn Fader.fade_to(self, level: F64, seconds: F64) {
  proved require 0.0 <= level <= 1.0

  @node.gain.set_target_at_time(level, @context.current_time, seconds)
}
