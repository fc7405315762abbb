// The amplifier. It can give only so much, so the overtones have to compete for it.
import ./overtone { Rate }

// The number on the knob.
pub type Gain = F64 where 0.0 <= it <= 11.0

// How many times a faint signal is multiplied.
pub fn amplification(gain: Gain) -> F64 { gain * (0.2 + 0.045 * gain) }

// A valve amplifier's supply sags under load, which turns it down while it's loud.
const sag = 4.0
const sag_seconds = 0.04

// The hiss is what a howl grows from, if nobody taps the guitar. This is its size at 48 kHz.
const hiss = 0.0012

pub type Amp { amplification: F64, hiss: F64, sag_step: F64, load: F64 = 0.0, seed: Int = 1 }

pub fn Amp.new(gain: Gain, rate: Rate) -> Amp {
  Amp {
    amplification: amplification(gain),
    hiss: hiss * (F64(rate) / 48000.0).sqrt(),
    sag_step: 1.0 / (sag_seconds * F64(rate)),
  }
}

pub fn Amp.set_gain(edit self, gain: Gain) { @amplification = amplification(gain) }

// Returns a sample for the loudspeaker, between -1 and 1.
pub fn Amp.amplify(edit self, signal: F64) -> F64 {
  raised = (signal + @noise() * @hiss) * @amplification
  @load += (raised * raised - @load) * @sag_step
  driven = 1.6 * raised / (2.56 + sag * @load).sqrt()
  driven / (1.0 + driven * driven).sqrt()
}

// This is Lehmer's generator, whose products are small enough for JavaScript's own numbers.
fn Amp.noise(edit self) -> F64 {
  @seed = @seed * 48271 % 2147483647
  F64(@seed) / 1073741823.5 - 1.0
}
