// The strings' way from one pitch to the next. Each string's fret moves by itself, and so does the
// bar, so that working one never holds up another.
import ./overtone { Rate }
import ./pitch { Bend, Pitch, Tuning, string_count }
import ./setup { Setup }

// Retuning costs too much to do for every sample. This many take a third of a millisecond.
const stride = 16

// Some semitones, on a straight way to their goal.
type Glide { now: F64, goal: F64, samples_left: Int = 0 }

fn Glide.new(semitones: F64) -> Glide { Glide { now: semitones, goal: semitones } }

// It takes a twenty-fifth of a second, however far it has to go.
fn Glide.aim(edit self, goal: F64, rate: Rate) {
  if goal != @goal { self = Glide { now: @now, goal, samples_left: rate / 25 } }
}

// Moves on by one sample, and returns whether it took a step.
fn Glide.advance(edit self) -> Bool {
  if @samples_left == 0 { return false }
  @samples_left -= 1
  if @samples_left % stride != 0 { return false }
  share = F64(@samples_left) / F64(@samples_left + stride)
  @now = if @samples_left == 0 { @goal } else { @goal + (@now - @goal) * share }
  true
}

pub type Slides { frets: List<Glide>, bar: Glide }

pub fn Slides.new(setup: Setup) -> Slides {
  Slides {
    frets: List.filled_by(string_count, i => Glide(F64(setup.sounding_fret(i)))),
    bar: Glide(0.0),
  }
}

pub fn Slides.aim(edit self, setup: Setup, bend: Bend, rate: Rate) {
  for i, edit fret in @frets { fret.aim(F64(setup.sounding_fret(i)), rate) }
  @bar.aim(bend, rate)
}

// Moves on by one sample, and returns whether the strings need retuning.
pub fn Slides.advance(edit self) -> Bool {
  var has_moved = @bar.advance()
  for edit fret in @frets {
    if fret.advance() { has_moved = true }
  }

  has_moved
}

pub fn Slides.pitches(self, tuning: Tuning) -> List<Pitch> {
  List.filled_by(string_count, i => F64(tuning.open_note(i).number) + @frets[i].now + @bar.now)
}
