// How the guitar is set up, and what that makes of each overtone.
import math { pi }
import ./overtone { Voice }
import ./pitch { Bend, Fret, Note, Pitch, StringIndex, Tuning, hertz_of }

pub const overtone_count = 8

// Index 0 is the fundamental, which vibrates in one lobe. Index 1 has two lobes, and so on.
pub type OvertoneIndex = Int where 0 <= it < overtone_count

// `place` is how far along the string the pickup is, from the bridge.
pub table Pickup | label: Str | place: F64 {
  neck           | "Neck"     | 0.22
  middle         | "Middle"   | 0.14
  bridge         | "Bridge"   | 0.075
}

// A string at fret 0 is open, and a capo there is off.
pub data Setup {
  tuning: Tuning = :standard,
  pickup: Pickup = :middle,
  frets: [Fret; 6] = [0; 6],
  capo: Fret = 0,
}

pub fn Setup.sounding_fret(self, string: StringIndex) -> Fret { max(@frets[string], @capo) }

pub fn Setup.pitch(self, string: StringIndex, bend: Bend = 0.0) -> Pitch {
  F64(@tuning.open_note(string).number) + F64(@sounding_fret(string)) + bend
}

// Frets and the capo slide to their pitch. A tuning or a pickup changes the strings at once.
pub fn Setup.only_slides_from(self, before: Setup) -> Bool {
  @tuning == before.tuning and @pickup == before.pickup
}

// A steel string is stiff, which makes its overtones a little sharp. That's why two strings that
// share a note beat against each other.
const stiffness = 0.0001

pub fn overtone_hertz(pitch: Pitch, overtone: OvertoneIndex) -> F64 {
  lobes = F64(overtone + 1)
  hertz_of(pitch) * lobes * (1.0 + stiffness * (lobes * lobes - 1.0)).sqrt()
}

pub fn Setup.note(self, string: StringIndex, overtone: OvertoneIndex, bend: Bend = 0.0) -> Note {
  Note.nearest(overtone_hertz(@pitch(string, bend: bend), overtone))
}

// This goes by the string's pitch alone, whichever of the tuning, a fret or the bar put it there.
pub fn voice_of(pitch: Pitch, overtone: OvertoneIndex, pickup: Pickup) -> Voice {
  hertz = overtone_hertz(pitch, overtone)
  lobes = F64(overtone + 1)
  damping = 1.6 + 0.009 * hertz
  Voice {
    hertz,
    damping,
    sensitivity: 9.5 * damping * body_response(hertz),
    pickup: (pi * lobes * pickup.place).sin() / lobes.pow(0.3),
  }
}

// A solid body passes the middle of the range to its strings best.
fn body_response(hertz: F64) -> F64 {
  1.0 / ((580.0 / hertz).hypot(1.0) * (hertz / 950.0).hypot(1.0))
}
