// Notes, and the ways to tune the six strings.

// A MIDI note number, where 69 is the A at 440 Hz.
pub data Note { key number: Int }

const note_names: List<Text> = ["C", "C♯", "D", "D♯", "E", "F", "F♯", "G", "G♯", "A", "A♯", "B"]

pub fn Note.nearest(hertz: F64) -> Note {
  Note { number: (69.0 + 12.0 * (hertz / 440.0).log2()).round().to_int_clamped(0, 127) }
}

// This is counted as a note's number is, but may fall between two notes.
pub type Pitch = F64

pub fn hertz_of(pitch: Pitch) -> F64 { 440.0 * ((pitch - 69.0) / 12.0).exp2() }

pub fn Note.name(self) -> Text {
  "{note_names[@number.floor_mod(12)]}{@number.floor_div(12) - 1}"
}

// Its hue in OKLCH, which is the same in every octave. E is amber.
pub fn Note.hue(self) -> Int { (@number * 30 + 310).floor_mod(360) }

pub const string_count = 6

// The thinnest string comes first, as guitarists count them.
pub type StringIndex = Int where 0 <= it < string_count

// Counted from the nut, which is 0.
pub const last_fret = 12
pub type Fret = Int where 0 <= it <= last_fret

// The semitones by which the bar raises every string.
pub const lowest_bend = -12.0
pub const highest_bend = 2.0
pub type Bend = F64 where lowest_bend <= it <= highest_bend

pub table Tuning | label: Str | notes: [Int; 6] {
  standard       | "Standard" | [64, 59, 55, 50, 45, 40]
  open_g         | "Open G"   | [62, 59, 55, 50, 43, 38]
  dadgad         | "DADGAD"   | [62, 57, 55, 50, 45, 38]
  e_minor        | "E minor"  | [64, 59, 55, 52, 47, 40]
}

pub fn Tuning.open_note(self, string: StringIndex) -> Note { Note { number: @notes[string] } }
