// The shapes of a vibrating string and of its sound, as SVG paths that run along the x axis.
import math { pi, tau }
import ./reading { StringReading }

const points = 48

// The blur that the eye sees. It has a lobe for each half wave of the strongest overtone.
pub fn blur(string: StringReading, length: F64, height: F64) -> Text {
  reaches = List.filled_by(points + 1, i => height * reach_at(string, F64(i) / F64(points)))
  var path = "M0 0"
  for i, reach in reaches { path.add(line_to(length * F64(i) / F64(points), -reach)) }
  for i, reach in reverse reaches { path.add(line_to(length * F64(i) / F64(points), reach)) }
  path
}

// A sound on its way from the loudspeaker. `cycles` is how many have left it so far.
pub fn ripple(length: F64, wavelength: F64, height: F64, cycles: F64) -> Text {
  var path = "M0 0"
  for i in 0..=2 * points {
    along = F64(i) / F64(2 * points)
    taper = (pi * along).sin().abs().sqrt()
    x = length * along
    path.add(line_to(x, height * taper * (tau * (x / wavelength - cycles)).sin()))
  }

  path
}

fn line_to(x: F64, y: F64) -> Text { "L{x.to_fixed(1)} {y.to_fixed(1)}" }

// How far the string swings at a share of its length, from 0 to 1.
fn reach_at(string: StringReading, along: F64) -> F64 {
  var energy = 0.0
  for i, overtone in string.overtones {
    energy += (overtone.level * (pi * F64(i + 1) * along).sin()).powi(2)
  }

  (1.2 * energy.sqrt()).tanh()
}
