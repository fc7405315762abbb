// The passing of an old sound into a new one, slowly enough that it doesn't click.
import ./overtone { Rate }

pub type Fade { length: Int, pub readonly samples_left: Int }
  claim 0 < @length and 0 <= @samples_left <= @length

// It takes a twenty-fifth of a second.
pub fn Fade.new(rate: Rate) -> Fade { Fade { length: rate / 25, samples_left: rate / 25 } }

// The old sound's share. It falls from 1 to 0, and is level at both ends.
pub fn Fade.share(self) -> F64 {
  claim if @samples_left == 0 { result == 0.0 }

  left = F64(@samples_left) / F64(@length)
  left * left * (3.0 - 2.0 * left)
}

// Moves on by one sample.
pub fn Fade.advance(edit self) { @samples_left = max(@samples_left - 1, 0) }
