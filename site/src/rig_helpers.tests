// Helpers for the tests that play a rig.
import math { tau }
import ./air { Distance, Pose }
import ./controls { Controls }
import ./reading { Reading }
import ./rig { Rig }

pub const rate = 12000

pub fn at(distance: Distance, degrees: F64 = 0.0) -> Controls {
  Controls { is_on: true, pose: Pose { distance, degrees } }
}

pub fn tapped(controls: Controls) -> Rig {
  var rig = Rig(rate)
  rig.follow(controls, [:tap])
  rig
}

// Plays for a while, and returns what the left ear heard.
pub fn play(edit rig: Rig, time: Duration) -> List<F64> {
  frames = time.ms() * rate / 1000
  var block = List.filled(2 * frames, F32(0.0))
  rig.fill(edit block)
  List.filled_by(frames, i => F64(block[2 * i]))
}

// Plays for a while, and repeats any orders every 12 ms, as the page does.
pub fn read_after(edit rig: Rig, time: Duration, orders: Controls? = none) -> Reading {
  for start in 0..time.ms() by 12 {
    if orders is some(controls) { rig.follow(controls, []) }
    _ = play(edit rig, Duration.from_ms(min(12, time.ms() - start)))
  }

  rig.reading() else panic("the rig is on")
}

// The howl's note and hertz, as in "A4 440".
pub fn howl_after(edit rig: Rig, time: Duration, orders: Controls? = none) -> Text {
  howl = read_after(edit rig, time, orders: orders).howl() else return "nothing"
  "{howl.note.name()} {howl.hertz.to_fixed(0)}"
}

pub fn peak(sound: [F64]) -> F64 { sound.map(sample => sample.abs()).max() else 0.0 }

// The strongest pitch in a sound, to the nearest 5 Hz, by a plain Fourier transform.
pub fn strongest_hertz(sound: [F64]) -> Int {
  pitches = List.filled_by(400, i => 70 + 5 * i)
  pitches.max_by(hertz => strength_at(sound, F64(hertz))) else panic("there are pitches")
}

fn strength_at(sound: [F64], hertz: F64) -> F64 {
  var x = 0.0, y = 0.0
  for i, sample in sound {
    angle = tau * hertz * F64(i) / F64(rate)
    x += sample * angle.cos()
    y += sample * angle.sin()
  }

  x.hypot(y)
}
