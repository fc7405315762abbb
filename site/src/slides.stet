// The strings' way from one pitch to the next. Each string's fret moves by itself, and so does the
// bar, so that working one never holds up another.
import ./overtone { Rate }
import ./pitch { Bend, Pitch, StringIndex, Tuning, string_count }
import ./setup { Setup }

// Retuning costs too much to do for every sample. This many take a third of a millisecond.
const stride = 16

// Some semitones, on a straight way to their goal.
type Glide { now: F64, goal: F64, samples_left: Int = 0 }
  claim @samples_left > 0 or (@samples_left == 0 and identical(@now, @goal))

fn Glide.new(semitones: F64) -> Glide { Glide { now: semitones, goal: semitones } }

// It takes a twenty-fifth of a second, however far it has to go.
fn Glide.aim(edit self, goal: F64, rate: Rate) {
  if goal != @goal { self = Glide { now: @now, goal, samples_left: rate / 25 } }
}

// Moves on by one sample, and returns whether it took a step.
fn Glide.advance(edit self) -> Bool {
  if @samples_left == 0 { return false }
  @samples_left -= 1
  if @samples_left % stride != 0 { return false }
  share = F64(@samples_left) / F64(@samples_left + stride)
  @now = if @samples_left == 0 { @goal } else { @goal + (@now - @goal) * share }
  true
}

pub type Slides { frets: List<Glide>, bar: Glide }
  claim @frets.size == string_count

// Whether they'll all have arrived after this many samples.
pub spec fn Slides.end_within(self, samples: Int) -> Bool {
  @bar.samples_left <= max(samples, 0)
    and every fret in @frets { fret.samples_left <= max(samples, 0) }
}

pub spec fn Slides.lead_to(self, setup: Setup, bend: Bend) -> Bool {
  @bar.goal == bend and every i in 0..string_count { @frets[i].goal == F64(setup.sounding_fret(i)) }
}

pub spec fn Slides.lead_where(self, before: Slides) -> Bool {
  identical(@bar.goal, before.bar.goal)
    and every i in 0..string_count { identical(@frets[i].goal, before.frets[i].goal) }
}

pub spec fn Slides.are_where(self, before: Slides) -> Bool {
  identical(@bar.now, before.bar.now)
    and every i in 0..string_count { identical(@frets[i].now, before.frets[i].now) }
}

pub fn Slides.new(setup: Setup) -> Slides {
  claim result.end_within(0)
  claim every i in 0..string_count { identical(result.pitch(setup.tuning, i), setup.pitch(i)) }

  Slides {
    frets: List.filled_by(string_count, i => Glide(F64(setup.sounding_fret(i)))),
    bar: Glide(0.0),
  }
}

pub fn Slides.aim(edit self, setup: Setup, bend: Bend, rate: Rate) {
  claim @are_where(old self) and @lead_to(setup, bend)
  claim if old @end_within(rate / 25) { @end_within(rate / 25) }

  // To be told the same again doesn't hold them up.
  claim if old @lead_to(setup, bend) { identical(self, old self) }

  for i, edit fret in @frets { fret.aim(F64(setup.sounding_fret(i)), rate) }
  @bar.aim(bend, rate)
}

// Moves on by one sample, and returns whether the strings need retuning.
pub fn Slides.advance(edit self) -> Bool {
  claim result or @are_where(old self)
  claim every samples: Int {
    if old @end_within(samples) { @end_within(samples - 1) }
  }

  claim @lead_where(old self)

  var has_moved = @bar.advance()
  for edit fret in @frets {
    if fret.advance() { has_moved = true }
  }

  has_moved
}

pub fn Slides.pitch(self, tuning: Tuning, string: StringIndex) -> Pitch {
  F64(tuning.open_note(string).number) + @frets[string].now + @bar.now
}

pub fn Slides.pitches(self, tuning: Tuning) -> List<Pitch> {
  List.filled_by(string_count, i => @pitch(tuning, i))
}

// No rounding is left over from the way there.
pub proof fn arrive_exactly(slides: Slides, setup: Setup, string: StringIndex) {
  require slides.lead_to(setup, 0.0), slides.end_within(0)

  spec note = setup.tuning.notes[string] + max(setup.frets[string], setup.capo)
  claim identical(slides.pitch(setup.tuning, string), F64(note))

  // Small whole numbers add without rounding.
  spec open = setup.tuning.notes[string]
  spec fret = setup.sounding_fret(string)
  prove F64(open) + F64(fret) == F64(open + fret)
}
