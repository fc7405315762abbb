// What runs on the audio thread: a circuit, while the sound is on. The claims here are the rules as
// the page relies on them.
import ./circuit { Circuit }
import ./controls { Controls }
import ./guitar { Strike }
import ./overtone { Rate }
import ./pitch { Bend, StringIndex, string_count }
import ./reading { Reading }
import ./setup { OvertoneIndex, Setup, overtone_count }
import ./slides
import ./speakers { ceiling }

// A rig that's off has no circuit, so nothing is left to ring when it's next switched on.
pub type Rig { rate: Rate, circuit: Circuit? = none }
  // However the controls are worked, no old sound has more than a twenty-fifth of a second left.
  claim if @circuit is some(circuit) { circuit.seams.end_within(@rate / 25) }
  // Nor has any slide.
  claim if @circuit is some(circuit) {
    circuit.rate == @rate and circuit.slides.end_within(@rate / 25)
  }

pub fn Rig.new(rate: Rate) -> Rig {
  claim not result.is_on()

  Rig { rate }
}

pub fn Rig.is_on(self) -> Bool { @circuit is not none }

pub fn Rig.reading(self) -> Reading? {
  claim (result is none) == not @is_on()
  claim if result is some(reading) and @circuit is some(circuit) {
    reading.is_true_to(circuit.guitar, circuit.setup)
  }

  claim if result is some(reading) {
    every muted: [Bool; 6] {
      if @mutes(muted) { reading.shows_mutes(muted) }
    }
  }

  circuit = try @circuit
  Reading.of(circuit.guitar, circuit.setup)
}

pub spec fn Rig.mutes(self, muted: [Bool; 6]) -> Bool {
  circuit = @circuit else return true
  every i in 0..string_count { circuit.guitar.strings[i].is_muted == muted[i] }
}

// A rig that's off has no energy.
pub spec fn Rig.energy(self, string: StringIndex, overtone: OvertoneIndex) -> F64 {
  circuit = @circuit else return 0.0
  circuit.energy(string, overtone)
}

// Whether it's on, and its strings will have slid to this setup and bend after this many samples.
pub spec fn Rig.reaches(self, setup: Setup, bend: Bend, samples: Int) -> Bool {
  circuit = @circuit else return false
  circuit.setup == setup
    and circuit.slides.lead_to(setup, bend)
    and circuit.slides.end_within(samples)
}

// With the bar at rest, a string is exactly at its tuning plus its fret or capo, whatever came
// before. It's then just like a new open string at that note.
pub proof fn ends_in_tune(rig: Rig, setup: Setup, string: StringIndex) {
  require rig.reaches(setup, 0.0, 0)

  spec note = setup.tuning.notes[string] + max(setup.frets[string], setup.capo)
  claim rig.circuit is some(circuit)
    and circuit.guitar.strings[string].is_tuned_to(F64(note), setup.pickup, rig.rate)

  if rig.circuit is some(circuit) { slides.arrive_exactly(circuit.slides, setup, string) }
}

// Takes the player's latest controls, and whatever they've struck since the last call.
pub fn Rig.follow(edit self, controls: Controls, strikes: [Strike]) {
  claim @is_on() == controls.is_on
  claim if not controls.is_on { identical(self, Rig(old @rate)) }
  claim @mutes(controls.muted)

  // Whatever the controls do, only a string that's tapped or plucked gains any energy.
  claim every i in 0..string_count {
    strikes.any(strike => strike.excites(i))
      or every k in 0..overtone_count { @energy(i, k) <= old @energy(i, k) }
  }

  // The harm: a muted string has no energy to feed back, however it's struck.
  claim every i in 0..string_count {
    if controls.muted[i] {
      every k in 0..overtone_count { @energy(i, k) == 0.0 }
    }
  }

  // Short of a new tuning or pickup, a string that isn't muted or struck rings on exactly as it
  // was, whichever others are muted or let go, and wherever the frets and the bar are sent.
  claim if old @circuit is some(before)
      and @circuit is some(after)
      and controls.setup.tuning == before.setup.tuning
      and controls.setup.pickup == before.setup.pickup {
    every i in 0..string_count {
      controls.muted[i]
        or strikes.any(strike => strike.touches(i))
        or identical(after.guitar.strings[i].overtones, before.guitar.strings[i].overtones)
    }
  }

  // The strings are at most a twenty-fifth of a second from where they're told to be, and to be
  // told the same again doesn't put that off.
  claim if controls.is_on { @reaches(controls.setup, controls.bend, @rate / 25) }
  claim every samples: Int {
    if controls.is_on and old @reaches(controls.setup, controls.bend, samples) {
      @reaches(controls.setup, controls.bend, samples)
    }
  }

  if not controls.is_on {
    @circuit = none
    return
  }

  var circuit = @circuit.take() else Circuit(controls, @rate)
  circuit.follow(controls, strikes)
  @circuit = circuit
}

// Makes a block of sound, in which the left ear's samples alternate with the right's.
pub fn Rig.fill(edit self, edit block: [F32]) {
  claim every sample in block { F64(sample).abs() <= ceiling }
  claim if not old @is_on() {
    every sample in block { sample == 0.0 }
  }

  claim @is_on() == old @is_on()
  claim every muted: [Bool; 6] { @mutes(muted) == old @mutes(muted) }

  // It goes once round the loop for each pair of samples, and nothing else happens to it.
  claim if old @circuit is some(start) { identical(@circuit, some(start.after(block.size / 2))) }

  // So every string keeps the rules in every sample of the block.
  claim if old @circuit is some(start) {
    every sample in 0..block.size / 2 { start.after(sample + 1).follows_from(start.after(sample)) }
  }

  // What's left of any old sound gets shorter with each of them.
  claim if old @circuit is some(start) and @circuit is some(end) {
    every samples: Int {
      if start.seams.end_within(samples) { end.seams.end_within(samples - block.size / 2) }
    }
  }

  // And so does what's left of any slide.
  claim every setup: Setup {
    every bend: Bend {
      every samples: Int {
        if old @reaches(setup, bend, samples) { @reaches(setup, bend, samples - block.size / 2) }
      }
    }
  }

  block.fill(0.0)
  if edit @circuit is some(circuit) {
    spec start = circuit
    for frame in 0..block.size / 2 {
      invariant identical(circuit, start.after(frame))
      invariant every sample in 0..frame {
        start.after(sample + 1).follows_from(start.after(sample))
      }

      (left, right) = circuit.advance()
      block[2 * frame] = left
      block[2 * frame + 1] = right
    }
  }
}
