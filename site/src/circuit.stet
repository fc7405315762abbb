// The whole loop: strings, amplifier, air, and strings again.
import ./air { Air }
import ./amp { Amp }
import ./body { Body }
import ./controls { Controls }
import ./guitar { Guitar, Strike, eased_count }
import ./guitar_string { keeps_the_rules }
import ./overtone { Pressure, Rate }
import ./pitch { StringIndex, string_count }
import ./seams { Seams }
import ./setup { OvertoneIndex, Setup, overtone_count }
import ./slides { Slides }
import ./speakers { Speakers, ceiling }

// Everything that can hold a sound.
pub type Circuit {
  pub readonly guitar: Guitar,
  body: Body,
  amp: Amp,
  air: Air,
  pub readonly seams: Seams,
  speakers: Speakers,
  pub readonly setup: Setup,
  pub readonly slides: Slides,
  pub readonly rate: Rate,
}
  // Each string is always tuned to just where its slide has got to.
  claim every i in 0..string_count {
    @guitar.strings[i].is_tuned_to(@slides.pitch(@setup.tuning, i), @setup.pickup, @rate)
  }

pub fn Circuit.new(controls: Controls, rate: Rate) -> Circuit {
  claim every i in 0..string_count {
    every k in 0..overtone_count { result.energy(i, k) == 0.0 }
  }

  Circuit {
    guitar: Guitar(controls.setup, rate),
    body: Body(rate),
    amp: Amp(controls.gain, rate),
    air: Air(controls.pose, rate),
    seams: Seams(),
    speakers: Speakers(controls.volume, rate),
    setup: controls.setup,
    slides: Slides(controls.setup),
    rate,
  }
}

pub spec fn Circuit.energy(self, string: StringIndex, overtone: OvertoneIndex) -> F64 {
  claim if @guitar.strings[string].is_still() { result == 0.0 }

  @guitar.strings[string].overtones[overtone].energy()
}

// The listener hears the controls' changes fade in, along with any strikes that are eased.
pub fn Circuit.follow(edit self, controls: Controls, strikes: [Strike]) {
  claim every i in 0..string_count { @guitar.strings[i].is_muted == controls.muted[i] }

  // Only a string that's tapped or plucked gains any energy.
  claim every i in 0..string_count {
    strikes.any(strike => strike.excites(i))
      or every k in 0..overtone_count { @energy(i, k) <= old @energy(i, k) }
  }

  before = copy @guitar
  @set_controls(controls)
  eased = eased_count(strikes)
  @guitar.take_strikes(strikes[..eased])
  @seams.add(before, @guitar, @rate)
  @guitar.take_strikes(strikes[eased..])
}

fn Circuit.set_controls(edit self, controls: Controls) {
  claim every i in 0..string_count { @guitar.strings[i].is_muted == controls.muted[i] }

  // Moving a control never makes an overtone louder by itself.
  claim every i in 0..string_count { @guitar.strings[i].is_no_louder_than(old @guitar.strings[i]) }
  claim if controls.setup.only_slides_from(old @setup) {
    every i in 0..string_count {
      controls.muted[i] or identical(@guitar.strings[i].overtones, old @guitar.strings[i].overtones)
    }
  }

  claim @setup == controls.setup and @slides.lead_to(controls.setup, controls.bend)
  claim @rate == old @rate and identical(@seams, old @seams)
  claim if old @slides.end_within(@rate / 25) { @slides.end_within(@rate / 25) }
  claim if old @slides.lead_to(controls.setup, controls.bend) { identical(@slides, old @slides) }

  is_a_jump = not controls.setup.only_slides_from(@setup)
  @setup = controls.setup
  if is_a_jump {
    @guitar.retune(@slides.pitches(@setup.tuning), @setup.pickup, @rate)
  }

  @slides.aim(controls.setup, controls.bend, @rate)
  for i in 0..string_count { @guitar.set_muted(i, controls.muted[i]) }
  @amp.set_gain(controls.gain, @rate)
  @air.move_guitar(controls.pose)
  @speakers.set_volume(controls.volume)
}

// What shakes the strings in the next sample: the sound in the air, as the body passes it on.
fn Circuit.returning(self) -> Pressure {
  var body = copy @body
  body.pass_on(@air.returning())
}

// Whether every string kept the rules through one sample, given the sound that really came back.
pub spec fn Circuit.follows_from(self, before: Circuit) -> Bool {
  every i in 0..string_count {
    keeps_the_rules(before.guitar.strings[i], @guitar.strings[i], before.returning())
  }
}

// Goes once round the loop, and returns a sample for each ear.
pub fn Circuit.advance(edit self) -> (F32, F32) {
  claim @follows_from(old self)

  // Nothing but the pickup feeds the amplifier, and nothing but the amplifier feeds the rest.
  claim before Amp.amplify(_, signal) { last Guitar.advance returned signal }
  claim before Air.send(_, sent) { last Amp.amplify returned sent }
  claim before Speakers.play(_, played) { last Amp.amplify returned played }
  claim Amp.amplify.calls.size == 1 and Air.send.calls.size == 1

  // The listener alone also hears the seams mended, and only until they're gone.
  claim before Speakers.play(_, _, mending) { mending == 0.0 or not old @seams.end_within(0) }
  claim every samples: Int {
    if old @seams.end_within(samples) { @seams.end_within(samples - 1) }
  }

  claim F64(result.0).abs() <= ceiling and F64(result.1).abs() <= ceiling
  claim every i in 0..string_count {
    @guitar.strings[i].is_muted == old @guitar.strings[i].is_muted
  }

  claim @setup == old @setup and @rate == old @rate and @slides.lead_where(old @slides)
  claim every samples: Int {
    if old @slides.end_within(samples) { @slides.end_within(samples - 1) }
  }

  signal = @guitar.advance(@body.pass_on(@air.returning()))
  if @slides.advance() {
    @guitar.retune(@slides.pitches(@setup.tuning), @setup.pickup, @rate)
  }

  sample = @amp.amplify(signal)
  @air.send(sample)
  @speakers.play(sample, mending: @amp.effect_of(@seams.advance(), signal))
}

// A claim can't call a function that edits, so this is `advance` on a copy.
fn Circuit.advanced(self) -> Circuit {
  var next = copy self
  _ = next.advance()
  next
}

pub spec fn Circuit.after(self, samples: Int) -> Circuit {
  if samples <= 0 { self } else { @after(samples - 1).advanced() }
}
