// What the strings are doing, in the terms that the page shows.
import ./guitar { Guitar }
import ./overtone { Overtone }
import ./pitch { Note, string_count }
import ./setup { Setup, overtone_count }

// These are in order of interest, and a string is described by its most interesting overtone.
pub table Activity | label: Str {
  muted            | "Muted"
  still            | "Still"
  fading           | "Fading"
  following        | "Ringing along"
  feeding          | "Feeding itself"
}

// A howl's level is near 1. Under this one, an overtone is lost in the sound of the others.
const audible_level = 0.08

// A steady howl gets back just what it loses, and wavers on either side of that.
const sustaining_payback = 0.85

// A howl also keeps its near neighbors in pitch going, though they couldn't last without it. Those
// stay under this share of its level.
const sympathetic_share = 0.3

fn activity_of(overtone: Overtone, loudest: F64) -> Activity {
  if overtone.level() < audible_level { return :still }
  if overtone.payback() < sustaining_payback { return :fading }
  if overtone.level() < loudest * sympathetic_share { :following } else { :feeding }
}

pub data OvertoneReading { note: Note, hertz: F64, level: F64, activity: Activity }
pub data StringReading { overtones: List<OvertoneReading> }
pub data Reading { strings: List<StringReading> }

pub fn Reading.of(guitar: Guitar, setup: Setup) -> Reading {
  levels = guitar.strings.flat_map(string => string.overtones.map(overtone => overtone.level()))
  loudest = levels.max() else 0.0
  Reading.build(setup, (i, k) => {
    string = guitar.strings[i]
    overtone = string.overtones[k]
    (overtone.level(), if string.is_muted { :muted } else { activity_of(overtone, loudest) })
  })
}

// The strings as they are while the amplifier is off.
pub fn Reading.at_rest(setup: Setup, muted: [Bool; 6]) -> Reading {
  Reading.build(setup, (i, _) => (0.0, if muted[i] { :muted } else { :still }))
}

fn Reading.build(setup: Setup, measure: fn(Int, Int) -> (F64, Activity)) -> Reading {
  Reading {
    strings: List.filled_by(string_count, i => StringReading {
      overtones: List.filled_by(overtone_count, k => {
        (level, activity) = measure(i, k)
        OvertoneReading { note: setup.note(i, k), hertz: setup.hertz(i, k), level, activity }
      }),
    }),
  }
}

// The overtone that speaks for a string: the loudest of those that are doing the most.
pub fn StringReading.lead(self) -> OvertoneReading {
  @overtones.max_by(overtone => (Int(overtone.activity), overtone.level))
    else panic("a string has overtones")
}

// The loudest overtone that's feeding itself, on any string.
pub fn Reading.howl(self) -> OvertoneReading? {
  leads = @strings.map(string => string.lead())
  leads.filter(lead => lead.activity == :feeding).max_by(lead => lead.level)
}

// The notes that are sounding, loudest first, each with the overtone that's strongest in it.
pub fn Reading.chord(self) -> List<OvertoneReading> {
  var chord = List<OvertoneReading>()
  overtones = @strings.flat_map(string => string.overtones)
  for overtone in overtones.filter(it => it.level >= audible_level).sorted_by(it => -it.level) {
    if not chord.any(other => other.note == overtone.note) { chord.push(overtone) }
  }

  chord
}
