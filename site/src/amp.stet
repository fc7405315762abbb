// The amplifier, which is clean while the strings are quiet and growls as they swell.
import ./overtone { Rate }

// The number on the knob.
pub type Gain = F64 where 0.0 <= it <= 11.0

// How many times a faint signal is multiplied.
pub fn amplification(gain: Gain) -> F64 { gain * (0.03 + 0.012 * gain) }

// The hiss is what a howl grows from, if nobody taps the guitar. This is its size at 48 kHz.
const hiss = 0.006

pub type Amp { amplification: F64, hiss: F64, seed: Int = 1 }

pub fn Amp.new(gain: Gain, rate: Rate) -> Amp {
  Amp { amplification: amplification(gain), hiss: hiss * (F64(rate) / 48000.0).sqrt() }
}

pub fn Amp.set_gain(edit self, gain: Gain) { @amplification = amplification(gain) }

// Returns a sample for the loudspeaker, between -1 and 1.
pub fn Amp.amplify(edit self, signal: F64) -> F64 {
  raised = (signal + @noise() * @hiss) * @amplification
  raised / (1.0 + raised * raised).sqrt()
}

// This is Lehmer's generator, whose products are small enough for JavaScript's own numbers.
fn Amp.noise(edit self) -> F64 {
  @seed = @seed * 48271 % 2147483647
  F64(@seed) / 1073741823.5 - 1.0
}
