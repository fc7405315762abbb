// The guitar's body, which passes the returning sound on to the strings.
//
// It can shake only so hard, and yields less as the sound gets louder. That levels a howl off, and
// it makes the overtones compete, since the loudest one takes the others' share.
import ./overtone { Pressure, Rate }

// The most that it passes on for long, as a root mean square.
const capacity = 0.15
const settling_seconds = 0.03

pub type Body { settling_step: F64, load: F64 = 0.0 }
  claim 0.0 <= @settling_step <= 0.01 and 0.0 <= @load <= 200.0

pub fn Body.new(rate: Rate) -> Body { Body { settling_step: 1.0 / (settling_seconds * F64(rate)) } }

pub fn Body.pass_on(edit self, pressure: Pressure) -> Pressure {
  // It adds nothing of its own, give or take rounding.
  claim if pressure == 0.0 { result == 0.0 }
  claim result.abs() <= pressure.abs() + 1e-15

  @load += ((pressure / capacity).powi(2) - @load) * @settling_step
  pressure / (1.0 + @load).sqrt()
}
