// How the guitar is set up, and what that makes of each overtone.
import math { pi }
import ./overtone { Voice }
import ./pitch { Fret, Note, StringIndex, Tuning }

pub const overtone_count = 8

// Index 0 is the fundamental, which vibrates in one lobe. Index 1 has two lobes, and so on.
pub type OvertoneIndex = Int where 0 <= it < overtone_count

// `place` is how far along the string the pickup is, from the bridge.
pub table Pickup | label: Str | place: F64 {
  neck           | "Neck"     | 0.22
  middle         | "Middle"   | 0.14
  bridge         | "Bridge"   | 0.075
}

// A string at fret 0 is open, and a capo there is off.
pub data Setup {
  tuning: Tuning = :standard,
  pickup: Pickup = :middle,
  frets: [Fret; 6] = [0; 6],
  capo: Fret = 0,
}

pub fn Setup.sounding_fret(self, string: StringIndex) -> Fret { max(@frets[string], @capo) }

pub fn Setup.string_note(self, string: StringIndex) -> Note {
  Note { number: @tuning.open_note(string).number + @sounding_fret(string) }
}

// A steel string is stiff, which makes its overtones a little sharp. That's why two strings that
// share a note beat against each other.
const stiffness = 0.0001

pub fn Setup.hertz(self, string: StringIndex, overtone: OvertoneIndex) -> F64 {
  lobes = F64(overtone + 1)
  @string_note(string).hertz() * lobes * (1.0 + stiffness * (lobes * lobes - 1.0)).sqrt()
}

pub fn Setup.note(self, string: StringIndex, overtone: OvertoneIndex) -> Note {
  Note.nearest(@hertz(string, overtone))
}

pub fn Setup.voice(self, string: StringIndex, overtone: OvertoneIndex) -> Voice {
  hertz = @hertz(string, overtone)
  lobes = F64(overtone + 1)
  damping = 1.6 + 0.009 * hertz
  Voice {
    hertz,
    damping,
    sensitivity: 9.5 * damping * body_response(hertz),
    pickup: (pi * lobes * @pickup.place).sin() / lobes.pow(0.3),
  }
}

// A solid body passes the middle of the range to its strings best.
fn body_response(hertz: F64) -> F64 {
  1.0 / ((580.0 / hertz).hypot(1.0) * (hertz / 950.0).hypot(1.0))
}
