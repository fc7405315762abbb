// A mute, a pickup, a tuning or a palm changes a string between one sample and the next, and that
// seam would click. So the listener is given back the difference that it made, which then fades.
// This is no part of the loop, and none of it feeds back.
import ./fade { Fade }
import ./guitar { Guitar }
import ./guitar_string { GuitarString }
import ./overtone { Rate }

// Copies of a string from just before a change and just after it, which ring on by themselves.
data Seam { before: GuitarString, after: GuitarString, fade: Fade }

pub type Seams { seams: List<Seam> = [] }
  claim every seam in @seams { seam.fade.samples_left > 0 }

pub fn Seams.new() -> Seams { Seams {} }

// Whether they'll all be gone after this many samples.
pub spec fn Seams.end_within(self, samples: Int) -> Bool {
  every seam in @seams { seam.fade.samples_left <= samples }
}

pub fn Seams.add(edit self, before: Guitar, after: Guitar, rate: Rate) {
  claim if old @end_within(rate / 25) { @end_within(rate / 25) }

  for i, string in before.strings {
    if string.overtones == after.strings[i].overtones { continue }
    @seams.push(Seam { before: string, after: after.strings[i], fade: Fade(rate) })
  }
}

// Moves on by one sample, and returns what the pickup's signal would need to have no seams.
pub fn Seams.advance(edit self) -> F64 {
  claim if old @end_within(0) { result == 0.0 }
  claim every samples: Int {
    if old @end_within(samples) { @end_within(samples - 1) }
  }

  var missing = 0.0
  for edit seam in @seams {
    seam.fade.advance()
    missing += (seam.before.advance(0.0) - seam.after.advance(0.0)) * seam.fade.share()
  }

  @seams.retain(seam => seam.fade.samples_left > 0)
  missing
}
