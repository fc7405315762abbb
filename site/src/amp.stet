// The amplifier, which is clean while the strings are quiet and growls as they swell.
import ./fade { Fade }
import ./overtone { Rate }

// The number on the knob.
pub type Gain = F64 where 0.0 <= it <= 11.0

// How many times a faint signal is multiplied.
pub fn amplification(gain: Gain) -> F64 { gain * (0.03 + 0.012 * gain) }

// The hiss is what a howl grows from, if nobody taps the guitar. This is its size at 48 kHz.
const hiss = 0.006

// When the knob is turned, the amplification fades `from` what it was to its `goal`.
pub type Amp { from: F64, goal: F64, fade: Fade, hiss: F64, seed: Int = 1 }

pub fn Amp.new(gain: Gain, rate: Rate) -> Amp {
  Amp {
    from: amplification(gain),
    goal: amplification(gain),
    fade: Fade(rate),
    hiss: hiss * (F64(rate) / 48000.0).sqrt(),
  }
}

pub fn Amp.set_gain(edit self, gain: Gain, rate: Rate) {
  if amplification(gain) == @goal { return }
  @from = @amplification()
  @goal = amplification(gain)
  @fade = Fade(rate)
}

fn Amp.amplification(self) -> F64 { @goal + (@from - @goal) * @fade.share() }

// Returns a sample for the loudspeaker, between -1 and 1.
pub fn Amp.amplify(edit self, signal: F64) -> F64 {
  @fade.advance()
  noise = @noise()
  @response_to(signal + noise * @hiss)
}

// How much more it would have given out, if `extra` had come in along with the signal.
pub fn Amp.effect_of(self, extra: F64, signal: F64) -> F64 {
  if extra == 0.0 { 0.0 } else { @response_to(signal + extra) - @response_to(signal) }
}

fn Amp.response_to(self, signal: F64) -> F64 {
  raised = signal * @amplification()
  raised / (1.0 + raised * raised).sqrt()
}

// This is Lehmer's generator, whose products are small enough for JavaScript's own numbers.
fn Amp.noise(edit self) -> F64 {
  @seed = @seed * 48271 % 2147483647
  F64(@seed) / 1073741823.5 - 1.0
}
