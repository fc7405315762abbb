// The air between the amplifier and the guitar, which delays the sound and weakens it.
import math { tau }
import ./overtone { Pressure, Rate }

// In meters a second.
pub const speed_of_sound = 343.0

// Meters from the loudspeaker to the guitar.
pub const nearest = 0.25
pub const farthest = 2.25
pub type Distance = F64 where nearest <= it <= farthest

// Where the guitar hangs. At 0 degrees it faces the amplifier, and at 180 it has its back to it.
pub data Pose { distance: Distance, degrees: F64 }

// The body hears the sound at its two edges, which are this far from its middle. As it turns, one
// edge comes nearer than the other, and the high overtones that they hear begin to cancel.
const half_width = 0.12

// The way back to the guitar: the seconds that sound takes to each edge, and how much arrives.
data Path { to_one_edge: F64, to_other_edge: F64, strength: F64 }
Path is vector

fn Path.new(pose: Pose) -> Path {
  angle = pose.degrees.to_radians()
  Path {
    to_one_edge: (pose.distance - half_width * angle.sin()) / speed_of_sound,
    to_other_edge: (pose.distance + half_width * angle.sin()) / speed_of_sound,
    // Edge on, the body catches nothing, and from behind it's pushed the opposite way.
    strength: angle.cos() * 2.0 / (1.0 + pose.distance),
  }
}

// A steady tone, as the part that's in step with some other and the part a quarter cycle behind.
pub data Phasor { in_step: F64 = 0.0, behind: F64 = 0.0 }
pub Phasor is vector

// The effect of one stage and then another: their gains multiply, and their delays add.
pub fn Phasor.then(self, next: Phasor) -> Phasor {
  Phasor {
    in_step: @in_step * next.in_step - @behind * next.behind,
    behind: @in_step * next.behind + @behind * next.in_step,
  }
}

// What reaches the guitar of a steady tone from the loudspeaker.
pub fn Pose.arriving(self, hertz: F64) -> Phasor {
  path = Path(self)
  (delayed(hertz, path.to_one_edge) + delayed(hertz, path.to_other_edge)) * (path.strength / 2.0)
}

fn delayed(hertz: F64, seconds: F64) -> Phasor {
  angle = tau * hertz * seconds
  Phasor { in_step: angle.cos(), behind: angle.sin() }
}

// The pose arrives once a frame, so the path eases toward it over about this many seconds.
const easing = 0.03

// That's enough samples for the longest path at the highest rate.
const line_size = 1024

pub type Air {
  rate: F64,
  path: Path,
  goal: Path,
  line: List<F64> = List.filled(line_size, 0.0),
  next: Int = 0,
}

pub fn Air.new(pose: Pose, rate: Rate) -> Air {
  Air { rate: F64(rate), path: Path(pose), goal: Path(pose) }
}

pub fn Air.move_guitar(edit self, pose: Pose) { @goal = Path(pose) }

// What reaches the guitar during this sample.
pub fn Air.returning(self) -> Pressure {
  (@sent_ago(@path.to_one_edge) + @sent_ago(@path.to_other_edge)) / 2.0 * @path.strength
}

// Takes this sample from the loudspeaker, and moves on to the next.
pub fn Air.send(edit self, sample: F64) {
  require sample.abs() <= 1.0

  @line[@next] = sample
  @next = (@next + 1) % line_size
  @path += (@goal - @path) / (easing * @rate)
}

// A delay is seldom a whole number of samples, so this blends the two on either side.
fn Air.sent_ago(self, seconds: F64) -> F64 {
  samples = seconds * @rate
  whole = samples.floor().to_int() else panic("a delay is a few hundred samples at most")
  later = @line[(@next + line_size - whole) % line_size]
  earlier = @line[(@next + line_size - whole - 1) % line_size]
  later + (earlier - later) * (samples - F64(whole))
}
