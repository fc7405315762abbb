// The way from the amplifier to the listener: a cabinet, a small room, the volume and the limiter.
// None of it is in the loop, so the howls are the same however quietly they're played.
import math { tau }
import ./overtone { Rate }

// No sample is ever further from zero than this, which is 6 dB under the most a device can play.
pub const ceiling = 0.5

// The limiter leaves anything quieter than this alone.
const knee = 0.3

pub fn limited(sample: F64) -> F32 {
  claim F64(result).abs() <= ceiling
  claim if sample.abs() <= knee { result == F32(sample) }

  if not sample.is_finite() { return 0.0 }
  if sample.abs() <= knee { return F32(sample) }
  excess = sample.abs() - knee
  headroom = ceiling - knee
  softened = knee + headroom * excess / (headroom + excess)
  F32(softened.copysign(sample).clamp(-ceiling, ceiling))
}

pub type Volume = Int where 0 <= it <= 100

// Ears hear ratios, so the first half of the slider covers the quietest quarter.
fn loudness(volume: Volume) -> F64 { 0.7 * (F64(volume) / 100.0).powi(2) }

// A guitar cabinet plays little above this pitch.
const cabinet_hertz = 3200.0

// Sound that bounces between two walls.
type Echo { line: List<F64>, next: Int = 0, dulled: F64 = 0.0 }

fn Echo.new(milliseconds: Int, rate: Rate) -> Echo {
  Echo { line: List.filled(milliseconds * rate / 1000, 0.0) }
}

fn Echo.heard(self) -> F64 { @line[@next] }

fn Echo.send(edit self, sample: F64) {
  @dulled += (sample - @dulled) * 0.6
  @line[@next] = if @dulled.abs() < 1e-20 { 0.0 } else { @dulled }
  @next = (@next + 1) % @line.size
}

// How much of the sound is left after each bounce, and how much of the room the listener hears.
const bounce = 0.78
const reverberation = 0.16

pub type Speakers {
  echoes: [Echo; 4],
  cabinet_step: F64,
  fade_step: F64,
  cone: F64 = 0.0,
  loudness: F64 = 0.0,
  goal: F64,
}

pub fn Speakers.new(volume: Volume, rate: Rate) -> Speakers {
  Speakers {
    echoes: [Echo(43, rate), Echo(59, rate), Echo(73, rate), Echo(97, rate)],
    cabinet_step: 1.0 - (-tau * cabinet_hertz / F64(rate)).exp(),
    fade_step: 1.0 / (0.02 * F64(rate)),
    goal: loudness(volume),
  }
}

pub fn Speakers.set_volume(edit self, volume: Volume) { @goal = loudness(volume) }

// Returns the next sample for the left ear and for the right. `mending` is what the amplifier's
// sample needs, to hide the seams in it.
pub fn Speakers.play(edit self, sample: F64, mending: F64 = 0.0) -> (F32, F32) {
  claim F64(result.0).abs() <= ceiling and F64(result.1).abs() <= ceiling

  @cone += (sample + mending - @cone) * @cabinet_step
  @loudness += (@goal - @loudness) * @fade_step
  (left, right) = @reverberate(@cone)
  (
    limited((@cone + left * reverberation) * @loudness),
    limited((@cone + right * reverberation) * @loudness),
  )
}

// Each echo is scattered into all four, by signs that neither add energy nor lose it.
fn Speakers.reverberate(edit self, sample: F64) -> (F64, F64) {
  (a, b) = (@echoes[0].heard(), @echoes[1].heard())
  (c, d) = (@echoes[2].heard(), @echoes[3].heard())
  @echoes[0].send(sample + (a + b + c + d) * bounce / 2.0)
  @echoes[1].send(sample + (a - b + c - d) * bounce / 2.0)
  @echoes[2].send(sample + (a + b - c - d) * bounce / 2.0)
  @echoes[3].send(sample + (a - b - c + d) * bounce / 2.0)
  ((a - d) / 2.0, (b - c) / 2.0)
}
