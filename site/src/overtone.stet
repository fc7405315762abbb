// One overtone of one string, and the rule for when it may grow.
//
// Its position and velocity are scaled so that they travel round a circle, once in each cycle. The
// circle's radius is the overtone's level, and the square of that is its energy.
import math { tau }

// Samples a second.
pub type Rate = Int where 8000 <= it <= 96000

// The sound that reaches the guitar, where 1 is the amplifier at full cry from a meter away.
pub type Pressure = F64 where it.abs() <= 2.0

// A string can swing only so far before it meets the frets.
const widest_swing = 8.0

// Anything fainter comes to rest, since processors are very slow with the tiniest floats.
const faintest_energy = 1e-20

// What an overtone is like, in a physicist's terms.
// - `damping`: how fast its level falls when it's left alone, in nepers a second
// - `sensitivity`: how fast its level rises, each second, under a pressure of 1 that's in step
// - `pickup`: how much of its velocity the pickup hears
pub data Voice { hertz: F64, damping: F64, sensitivity: F64, pickup: F64 }

// The same for a single sample. `cos` and `sin` turn the circle and shrink it a little.
data Step { cos: F64, sin: F64, push: F64, pickup: F64, smoothing: F64 }
  where cos.abs() <= 1.0
    and sin.abs() <= 1.0
    and cos * cos + sin * sin <= 0.99999
    and push.abs() <= 0.5

// The recent gains and losses are averaged over about this many seconds.
const memory = 0.1

// Over less than this share of that time, the pushes of other pitches haven't yet canceled out.
const least_age = 0.5

fn Step.new(voice: Voice, rate: Rate) -> Step {
  seconds = 1.0 / F64(rate)
  kept = (-voice.damping * seconds).exp()
  angle = tau * voice.hertz * seconds
  Step {
    cos: kept * angle.cos(),
    sin: kept * angle.sin(),
    push: 2.0 * voice.sensitivity * seconds,
    pickup: voice.pickup,
    smoothing: seconds / memory,
  }
}

pub type Overtone {
  step: Step,
  position: F64 = 0.0,
  velocity: F64 = 0.0,
  recent_reinforcement: F64 = 0.0,
  recent_loss: F64 = 0.0,
  // How long those two have been kept, where 1 is `memory`.
  age: F64 = 0.0,
}
  claim @position.abs() <= widest_swing and @velocity.abs() <= widest_swing

pub fn Overtone.new(voice: Voice, rate: Rate) -> Overtone {
  claim result.is_still() and result.has_voice(voice, rate)

  Overtone { step: Step(voice, rate) }
}

pub spec fn Overtone.has_voice(self, voice: Voice, rate: Rate) -> Bool {
  identical(@step, Step(voice, rate))
}

pub spec fn Overtone.has_voice_of(self, other: Overtone) -> Bool { identical(@step, other.step) }

pub fn Overtone.is_still(self) -> Bool { @position == 0.0 and @velocity == 0.0 }
pub fn Overtone.energy(self) -> F64 { @position * @position + @velocity * @velocity }

pub fn Overtone.level(self) -> F64 {
  claim identical(result, @energy().sqrt())
  claim result >= 0.0 and if @is_still() { result == 0.0 }

  @energy().sqrt()
}

// What the pickup hears of it.
pub fn Overtone.signal(self) -> F64 { @velocity * @step.pickup }

// The energy that friction takes in the next sample.
pub fn Overtone.loss(self) -> F64 {
  // Friction always takes a share, so it never pays for any growth.
  claim result >= 0.0 and if @energy() >= faintest_energy { result >= 0.000009 * @energy() }

  (1.0 - (@step.cos * @step.cos + @step.sin * @step.sin)) * @energy()
}

// The work that the returning sound does in the next sample. It's negative if the sound pushes
// against the string's motion.
pub fn Overtone.reinforcement(self, returning: Pressure) -> F64 {
  claim if returning == 0.0 { result == 0.0 }

  push = returning * @step.push
  push * (2.0 * (@velocity * @step.cos - @position * @step.sin) + push)
}

// How much of what it has lately lost the returning sound has paid back, where 1 is all of it.
pub fn Overtone.payback(self) -> F64 {
  if @age < least_age { return 0.0 }
  if @recent_loss > 0.0 { @recent_reinforcement / @recent_loss } else { 0.0 }
}

// The same for several overtones, taken together.
pub fn joint_payback(overtones: [Overtone]) -> F64 {
  loss = overtones.sum(overtone => overtone.recent_loss)
  if loss > 0.0 {
    overtones.sum(overtone => overtone.recent_reinforcement) / loss
  } else {
    0.0
  }
}

// The most that rounding can add to a sample's accounts. The loudest howls have an energy near 4.
const rounding = 1e-11

// The rule: an overtone gains no more than the returning sound gave it, less what it lost.
pub spec fn grows_by_the_rule(before: Overtone, after: Overtone, returning: Pressure) -> Bool {
  after.energy() - before.energy() <= before.reinforcement(returning) - before.loss() + rounding
}

// Under this energy, an overtone can't meet the frets in the next sample.
const clear_of_frets = 36.0

// Moves on by one sample.
pub fn Overtone.advance(edit self, returning: Pressure) {
  claim grows_by_the_rule(old self, self, returning) and @has_voice_of(old self)

  // It gains no less than that either, so the two sums can't be padded to excuse some growth.
  claim if old @energy() <= clear_of_frets {
    @energy() - old @energy() >= old @reinforcement(returning) - old @loss() - rounding
  }

  // With nothing coming back, it can't grow at all, even by rounding.
  claim if returning == 0.0 { @energy() <= old @energy() }

  @recent_reinforcement += (@reinforcement(returning) - @recent_reinforcement) * @step.smoothing
  @recent_loss += (@loss() - @recent_loss) * @step.smoothing
  @age += @step.smoothing
  if returning == 0.0 and @energy() < faintest_energy {
    @stop()
    return
  }

  (position, velocity) = moved(@position, @velocity, @step.cos, @step.sin, returning * @step.push)
  @position = position
  @velocity = velocity
}

// Turns the point (x, y) round the circle, and then pushes it along y.
fn moved(x: F64, y: F64, cos: F64, sin: F64, push: F64) -> (F64, F64) {
  require x.abs() <= widest_swing, y.abs() <= widest_swing, push.abs() <= 1.0
  require cos.abs() <= 1.0, sin.abs() <= 1.0, cos * cos + sin * sin <= 0.99999

  spec before = x * x + y * y
  spec after = result.0 * result.0 + result.1 * result.1
  spec work = push * (2.0 * (y * cos - x * sin) + push)
  claim after - before <= work - (1.0 - (cos * cos + sin * sin)) * before + rounding
  claim if before <= clear_of_frets {
    after - before >= work - (1.0 - (cos * cos + sin * sin)) * before - rounding
  }

  claim if push == 0.0 and before >= faintest_energy { after <= before }
  claim result.0.abs() <= widest_swing and result.1.abs() <= widest_swing

  (u, v) = (x * cos + y * sin, y * cos - x * sin + push)
  prove u * u + v * v - before <= work - (1.0 - (cos * cos + sin * sin)) * before + rounding
  prove if push == 0.0 and before >= faintest_energy { u * u + v * v <= before }
  (a, b) = (within_frets(u), within_frets(v))
  prove a * a + b * b <= u * u + v * v
  prove a * a + b * b - before <= u * u + v * v - before
  proof no_energy_goes_missing(x, y, cos, sin, push)
  prove if before <= clear_of_frets { u.abs() <= widest_swing and v.abs() <= widest_swing }
  (a, b)
}

// This is apart from `moved` because it's proved much sooner without that function's other facts.
proof fn no_energy_goes_missing(x: F64, y: F64, cos: F64, sin: F64, push: F64) {
  require x.abs() <= widest_swing, y.abs() <= widest_swing, push.abs() <= 1.0
  require cos.abs() <= 1.0, sin.abs() <= 1.0

  spec before = x * x + y * y
  spec u = x * cos + y * sin
  spec v = y * cos - x * sin + push
  spec work = push * (2.0 * (y * cos - x * sin) + push)
  claim u * u + v * v - before >= work - (1.0 - (cos * cos + sin * sin)) * before - rounding
}

// Pulls the string aside and lets it go, as a finger or a knock on the body does.
pub fn Overtone.displace(edit self, amount: F64) {
  require amount.abs() <= 1.0

  // What paid for a faint motion won't pay for a much larger one, so it mustn't pass for feedback.
  claim if @energy() > 2.0 * old @energy() { @payback() == 0.0 }

  before = @energy()
  @position = within_frets(@position + amount)
  if @energy() > 2.0 * before {
    @recent_reinforcement = 0.0
    @recent_loss = 0.0
    @age = 0.0
  }
}

pub fn Overtone.stop(edit self) {
  claim @is_still()

  self = Overtone { step: @step }
}

pub fn Overtone.retune(edit self, voice: Voice, rate: Rate) {
  claim @energy() == old @energy() and @is_still() == old @is_still()
  claim @has_voice(voice, rate)

  @step = Step(voice, rate)
}

fn within_frets(swing: F64) -> F64 {
  require swing.abs() <= 20.0

  claim result.abs() <= widest_swing and result * result <= swing * swing
  claim if swing.abs() <= widest_swing { result == swing }

  swing.clamp(-widest_swing, widest_swing)
}
