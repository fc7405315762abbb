// The whole loop: strings, amplifier, air, and strings again. This runs on the audio thread.
import ./air { Air, Pose }
import ./amp { Amp, Gain }
import ./body { Body }
import ./guitar { Guitar, Strike }
import ./guitar_string { keeps_the_rules }
import ./overtone { Pressure, Rate }
import ./pitch { Bend, StringIndex, string_count }
import ./reading { Reading }
import ./seams { Seams }
import ./setup { OvertoneIndex, Setup, overtone_count }
import ./slides { Slides }
import ./speakers { Speakers, Volume, ceiling }

// All that the player decides.
pub data Controls {
  is_on: Bool = false,
  pose: Pose = Pose { distance: 1.0, degrees: 0.0 },
  gain: Gain = 7.0,
  volume: Volume = 50,
  setup: Setup = Setup {},
  bend: Bend = 0.0,
  muted: [Bool; 6] = [false; 6],
}

// Everything that can hold a sound.
type Circuit {
  guitar: Guitar,
  body: Body,
  amp: Amp,
  air: Air,
  seams: Seams,
  speakers: Speakers,
  setup: Setup,
  slides: Slides,
  rate: Rate,
}
  // Each string is always tuned to just where its slide has got to.
  claim every i in 0..string_count {
    @guitar.strings[i].is_tuned_to(@slides.pitch(@setup.tuning, i), @setup.pickup, @rate)
  }

fn Circuit.new(controls: Controls, rate: Rate) -> Circuit {
  Circuit {
    guitar: Guitar(controls.setup, rate),
    body: Body(rate),
    amp: Amp(controls.gain, rate),
    air: Air(controls.pose, rate),
    seams: Seams(),
    speakers: Speakers(controls.volume, rate),
    setup: controls.setup,
    slides: Slides(controls.setup),
    rate,
  }
}

fn Circuit.follow(edit self, controls: Controls) {
  claim every i in 0..string_count { @guitar.strings[i].is_muted == controls.muted[i] }

  // Moving a control never makes an overtone louder by itself.
  claim every i in 0..string_count { @guitar.strings[i].is_no_louder_than(old @guitar.strings[i]) }
  claim if controls.setup.only_slides_from(old @setup) {
    every i in 0..string_count {
      controls.muted[i] or identical(@guitar.strings[i].overtones, old @guitar.strings[i].overtones)
    }
  }

  claim @setup == controls.setup and @slides.lead_to(controls.setup, controls.bend)
  claim @rate == old @rate and identical(@seams, old @seams)
  claim if old @slides.end_within(@rate / 25) { @slides.end_within(@rate / 25) }
  claim if old @slides.lead_to(controls.setup, controls.bend) { identical(@slides, old @slides) }

  is_a_jump = not controls.setup.only_slides_from(@setup)
  @setup = controls.setup
  if is_a_jump {
    @guitar.retune(@slides.pitches(@setup.tuning), @setup.pickup, @rate)
  }

  @slides.aim(controls.setup, controls.bend, @rate)
  for i in 0..string_count { @guitar.set_muted(i, controls.muted[i]) }
  @amp.set_gain(controls.gain, @rate)
  @air.move_guitar(controls.pose)
  @speakers.set_volume(controls.volume)
}

// What shakes the strings in the next sample: the sound in the air, as the body passes it on.
fn Circuit.returning(self) -> Pressure {
  var body = copy @body
  body.pass_on(@air.returning())
}

// Whether every string kept the rules through one sample, given the sound that really came back.
spec fn Circuit.follows_from(self, before: Circuit) -> Bool {
  every i in 0..string_count {
    keeps_the_rules(before.guitar.strings[i], @guitar.strings[i], before.returning())
  }
}

// Goes once round the loop, and returns a sample for each ear.
fn Circuit.advance(edit self) -> (F32, F32) {
  claim @follows_from(old self)

  // Nothing but the pickup feeds the amplifier, and nothing but the amplifier feeds the rest.
  claim before Amp.amplify(_, signal) { last Guitar.advance returned signal }
  claim before Air.send(_, sent) { last Amp.amplify returned sent }
  claim before Speakers.play(_, played) { last Amp.amplify returned played }
  claim Amp.amplify.calls.size == 1 and Air.send.calls.size == 1

  // The listener alone also hears the seams mended, and only until they're gone.
  claim before Speakers.play(_, _, mending) { mending == 0.0 or not old @seams.end_within(0) }
  claim every samples: Int {
    if old @seams.end_within(samples) { @seams.end_within(samples - 1) }
  }

  claim F64(result.0).abs() <= ceiling and F64(result.1).abs() <= ceiling
  claim every i in 0..string_count {
    @guitar.strings[i].is_muted == old @guitar.strings[i].is_muted
  }

  claim @setup == old @setup and @rate == old @rate and @slides.lead_where(old @slides)
  claim every samples: Int {
    if old @slides.end_within(samples) { @slides.end_within(samples - 1) }
  }

  signal = @guitar.advance(@body.pass_on(@air.returning()))
  if @slides.advance() {
    @guitar.retune(@slides.pitches(@setup.tuning), @setup.pickup, @rate)
  }

  sample = @amp.amplify(signal)
  @air.send(sample)
  @speakers.play(sample, mending: @amp.effect_of(@seams.advance(), signal))
}

// A claim can't call a function that edits, so this is `advance` on a copy.
fn Circuit.advanced(self) -> Circuit {
  var next = copy self
  _ = next.advance()
  next
}

spec fn Circuit.after(self, samples: Int) -> Circuit {
  if samples <= 0 { self } else { @after(samples - 1).advanced() }
}

// A rig that's off has no circuit, so nothing is left to ring when it's next switched on.
pub type Rig { rate: Rate, circuit: Circuit? = none }
  // However the controls are worked, no old sound has more than a twenty-fifth of a second left.
  claim if @circuit is some(circuit) { circuit.seams.end_within(@rate / 25) }
  // Nor has any slide.
  claim if @circuit is some(circuit) {
    circuit.rate == @rate and circuit.slides.end_within(@rate / 25)
  }

pub fn Rig.new(rate: Rate) -> Rig {
  claim not result.is_on()

  Rig { rate }
}

pub fn Rig.is_on(self) -> Bool { @circuit is not none }

pub fn Rig.reading(self) -> Reading? {
  claim (result is none) == not @is_on()
  claim if result is some(reading) and @circuit is some(circuit) {
    reading.is_true_to(circuit.guitar, circuit.setup)
  }

  claim if result is some(reading) {
    every muted: [Bool; 6] {
      if @mutes(muted) { reading.shows_mutes(muted) }
    }
  }

  circuit = try @circuit
  Reading.of(circuit.guitar, circuit.setup)
}

pub spec fn Rig.mutes(self, muted: [Bool; 6]) -> Bool {
  circuit = @circuit else return true
  every i in 0..string_count { circuit.guitar.strings[i].is_muted == muted[i] }
}

// A rig that's off has no energy.
pub spec fn Rig.energy(self, string: StringIndex, overtone: OvertoneIndex) -> F64 {
  circuit = @circuit else return 0.0
  circuit.guitar.strings[string].overtones[overtone].energy()
}

// Whether it's on, and its strings will have slid to this setup and bend after this many samples.
pub spec fn Rig.reaches(self, setup: Setup, bend: Bend, samples: Int) -> Bool {
  circuit = @circuit else return false
  circuit.setup == setup
    and circuit.slides.lead_to(setup, bend)
    and circuit.slides.end_within(samples)
}

// With the bar at rest, a string is exactly at its tuning plus its fret or capo, whatever came
// before. It's then just like a new open string at that note.
pub proof fn ends_in_tune(rig: Rig, setup: Setup, string: StringIndex) {
  require rig.reaches(setup, 0.0, 0)

  spec note = setup.tuning.notes[string] + max(setup.frets[string], setup.capo)
  claim rig.circuit is some(circuit)
    and circuit.guitar.strings[string].is_tuned_to(F64(note), setup.pickup, rig.rate)

  if rig.circuit is some(circuit) { slides.arrive_exactly(circuit.slides, setup, string) }
}

// Takes the player's latest controls, and whatever they've struck since the last call.
pub fn Rig.follow(edit self, controls: Controls, strikes: [Strike]) {
  claim @is_on() == controls.is_on
  claim if not controls.is_on { identical(self, Rig(old @rate)) }
  claim @mutes(controls.muted)

  // Whatever the controls do, only a string that's tapped or plucked gains any energy.
  claim every i in 0..string_count {
    strikes.any(strike => strike.excites(i))
      or every k in 0..overtone_count { @energy(i, k) <= old @energy(i, k) }
  }

  // The harm: a muted string has no energy to feed back, however it's struck.
  claim every i in 0..string_count {
    if controls.muted[i] {
      every k in 0..overtone_count { @energy(i, k) == 0.0 }
    }
  }

  // Short of a new tuning or pickup, a string that isn't muted or struck rings on exactly as it
  // was, whichever others are muted or let go, and wherever the frets and the bar are sent.
  claim if old @circuit is some(before)
      and @circuit is some(after)
      and controls.setup.tuning == before.setup.tuning
      and controls.setup.pickup == before.setup.pickup {
    every i in 0..string_count {
      controls.muted[i]
        or strikes.any(strike => strike.touches(i))
        or identical(after.guitar.strings[i].overtones, before.guitar.strings[i].overtones)
    }
  }

  // The strings are at most a twenty-fifth of a second from where they're told to be, and to be
  // told the same again doesn't put that off.
  claim if controls.is_on { @reaches(controls.setup, controls.bend, @rate / 25) }
  claim every samples: Int {
    if controls.is_on and old @reaches(controls.setup, controls.bend, samples) {
      @reaches(controls.setup, controls.bend, samples)
    }
  }

  if not controls.is_on {
    @circuit = none
    return
  }

  var circuit = @circuit.take() else Circuit(controls, @rate)
  before = copy circuit.guitar
  prove every i in 0..string_count {
    every k in 0..overtone_count { before.strings[i].overtones[k].energy() <= old @energy(i, k) }
  }

  circuit.follow(controls)
  eased = eased_count(strikes)
  circuit.guitar.take_strikes(strikes[..eased])
  circuit.seams.add(before, circuit.guitar, @rate)
  circuit.guitar.take_strikes(strikes[eased..])
  prove every i in 0..string_count {
    strikes.any(strike => strike.excites(i))
      or circuit.guitar.strings[i].is_no_louder_than(before.strings[i])
  }

  prove every i in 0..string_count {
    strikes.any(strike => strike.excites(i)) or every k in 0..overtone_count {
      circuit.guitar.strings[i].overtones[k].energy() <= old @energy(i, k)
    }
  }

  prove every i in 0..string_count {
    if controls.muted[i] {
      every k in 0..overtone_count { circuit.guitar.strings[i].overtones[k].energy() == 0.0 }
    }
  }

  @circuit = circuit
}

// How many of these strikes the listener hears fade in. That's up to a tape's palm and the tap that
// comes with it, and the player's own keep their attack.
fn eased_count(strikes: [Strike]) -> Int {
  palm = strikes.find_last_where(strike => strike is :palm) else return 0
  min(palm + 2, strikes.size)
}

// Makes a block of sound, in which the left ear's samples alternate with the right's.
pub fn Rig.fill(edit self, edit block: [F32]) {
  claim every sample in block { F64(sample).abs() <= ceiling }
  claim if not old @is_on() {
    every sample in block { sample == 0.0 }
  }

  claim @is_on() == old @is_on()
  claim every muted: [Bool; 6] { @mutes(muted) == old @mutes(muted) }

  // It goes once round the loop for each pair of samples, and nothing else happens to it.
  claim if old @circuit is some(start) { identical(@circuit, some(start.after(block.size / 2))) }

  // So every string keeps the rules in every sample of the block.
  claim if old @circuit is some(start) {
    every sample in 0..block.size / 2 { start.after(sample + 1).follows_from(start.after(sample)) }
  }

  // What's left of any old sound gets shorter with each of them.
  claim if old @circuit is some(start) and @circuit is some(end) {
    every samples: Int {
      if start.seams.end_within(samples) { end.seams.end_within(samples - block.size / 2) }
    }
  }

  // And so does what's left of any slide.
  claim every setup: Setup {
    every bend: Bend {
      every samples: Int {
        if old @reaches(setup, bend, samples) { @reaches(setup, bend, samples - block.size / 2) }
      }
    }
  }

  block.fill(0.0)
  if edit @circuit is some(circuit) {
    spec start = circuit
    for frame in 0..block.size / 2 {
      invariant identical(circuit, start.after(frame))
      invariant every sample in 0..frame {
        start.after(sample + 1).follows_from(start.after(sample))
      }

      (left, right) = circuit.advance()
      block[2 * frame] = left
      block[2 * frame + 1] = right
    }
  }
}
