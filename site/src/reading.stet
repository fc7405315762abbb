// What the strings are doing, in the terms that the page shows.
import ./guitar { Guitar }
import ./overtone { Overtone, joint_payback }
import ./pitch { Bend, Note, Pitch, StringIndex, string_count }
import ./setup { OvertoneIndex, Setup, overtone_count, overtone_hertz }

// These are in order of interest, and a string is described by its most interesting overtone.
pub table Activity | label: Str {
  muted            | "Muted"
  still            | "Still"
  fading           | "Fading"
  following        | "Ringing along"
  feeding          | "Feeding itself"
}

// A howl's level is near 1. Under this one, an overtone is lost in the sound of the others.
const audible_level = 0.08

// A steady howl gets back just what it loses, and wavers on either side of that.
const sustaining_payback = 0.85

// A howl also keeps its near neighbors in pitch going, though they couldn't last without it. Those
// stay under this share of its level.
const sympathetic_share = 0.3

// This is what README.md says that "Feeding itself" means.
spec fn feeds_itself(guitar: Guitar, setup: Setup, i: StringIndex, k: OvertoneIndex) -> Bool {
  overtone = guitar.strings[i].overtones[k]
  overtone.level() >= 0.08
    and overtone.level() >= loudest_level(guitar) * 0.3
    and overtone.payback() >= 0.85
    and payback_of_note(guitar, setup, setup.note(i, k)) >= 0.85
}

fn activity_of(
  guitar: Guitar,
  setup: Setup,
  i: StringIndex,
  k: OvertoneIndex,
  loudest: F64,
) -> Activity {
  proved require identical(loudest, loudest_level(guitar))

  claim (result == :muted) == guitar.strings[i].is_muted
  claim (result == :feeding) == feeds_itself(guitar, setup, i, k)

  if guitar.strings[i].is_muted { return :muted }
  overtone = guitar.strings[i].overtones[k]
  if overtone.level() < audible_level { return :still }
  is_sustained = overtone.payback() >= sustaining_payback
  if not is_sustained { return :fading }
  pays_its_way = overtone.level() >= loudest * sympathetic_share
    and payback_of_note(guitar, setup, setup.note(i, k)) >= sustaining_payback
  if pays_its_way { :feeding } else { :following }
}

// Strings that share a note feed each other, so one can be paid in full by another that's dying
// away. Only their joint accounts show whether the note will last. The bar keeps them together,
// even where it bends them to either side of a name, so this goes by their notes with it at rest.
fn payback_of_note(guitar: Guitar, setup: Setup, note: Note) -> F64 {
  var in_unison = List<Overtone>()
  for i in 0..string_count {
    for k in 0..overtone_count {
      if setup.note(i, k) == note { in_unison.push(guitar.strings[i].overtones[k]) }
    }
  }

  joint_payback(in_unison)
}

// `unbent` is the note that it has with the bar at rest.
pub data OvertoneReading { note: Note, unbent: Note, hertz: F64, level: F64, activity: Activity }
  where level >= 0.0

pub data StringReading { overtones: List<OvertoneReading> }
pub data Reading { strings: List<StringReading> }

// Whether it's shown as muted just when it should be, and then with no motion.
pub spec fn StringReading.shows_mute(self, is_muted: Bool) -> Bool {
  @overtones.size == overtone_count and every overtone in @overtones {
    (overtone.activity == :muted) == is_muted and if is_muted { overtone.level == 0.0 }
  }
}

pub spec fn Reading.shows_mutes(self, muted: [Bool; 6]) -> Bool {
  @strings.size == string_count and every i in 0..string_count { @strings[i].shows_mute(muted[i]) }
}

pub spec fn Reading.is_at_rest(self) -> Bool {
  every string in @strings {
    every overtone in string.overtones {
      overtone.level == 0.0 and overtone.activity is :muted | :still
    }
  }
}

// Whether it has each overtone's real level and pitch, and shows just the right ones as feeding
// themselves.
pub spec fn Reading.is_true_to(self, guitar: Guitar, setup: Setup) -> Bool {
  every i in 0..string_count {
    every k in 0..overtone_count {
      shown = @strings[i].overtones[k]
      identical(shown.level, guitar.strings[i].overtones[k].level())
        and identical(shown.hertz, overtone_hertz(guitar.strings[i].pitch, k))
        and shown.note == Note.nearest(shown.hertz)
        and (shown.activity == :feeding) == feeds_itself(guitar, setup, i, k)
    }
  }
}

pub fn Reading.of(guitar: Guitar, setup: Setup) -> Reading {
  claim result.strings.size == string_count
  claim every i in 0..string_count { result.strings[i].shows_mute(guitar.strings[i].is_muted) }
  claim result.is_true_to(guitar, setup)

  loudest = loudest_level(guitar)
  Reading.build(
    setup,
    i => guitar.strings[i].pitch,
    (i, k) => {
      (guitar.strings[i].overtones[k].level(), activity_of(guitar, setup, i, k, loudest))
    },
  )
}

fn loudest_level(guitar: Guitar) -> F64 {
  claim every string in guitar.strings {
    every overtone in string.overtones { overtone.level() <= result }
  }

  claim any string in guitar.strings {
    any overtone in string.overtones { overtone.level() == result }
  }

  levels = guitar.strings.flat_map(string => string.overtones.map(overtone => overtone.level()))
  levels.max() else 0.0
}

// The strings as they are while the amplifier is off.
pub fn Reading.at_rest(setup: Setup, muted: [Bool; 6], bend: Bend = 0.0) -> Reading {
  claim result.shows_mutes(muted) and result.is_at_rest()

  Reading.build(
    setup,
    i => setup.pitch(i, bend: bend),
    (i, _) => (0.0, if muted[i] { :muted } else { :still }),
  )
}

// What the page shows. The rig's last word may be from before a string was muted, so the mutes that
// the player has chosen overrule it.
pub fn Reading.shown(heard: Reading?, setup: Setup, muted: [Bool; 6], bend: Bend = 0.0) -> Reading {
  claim every i in 0..string_count {
    if muted[i] { result.strings[i].shows_mute(true) }
  }

  claim if heard is some(reading) {
    every i in 0..string_count { muted[i] or identical(result.strings[i], reading.strings[i]) }
  } else {
    result.shows_mutes(muted) and result.is_at_rest()
  }

  // The harm: a muted string is never said to feed itself.
  claim every i in 0..string_count {
    if muted[i] { result.strings[i].lead().activity == :muted }
  }

  at_rest = Reading.at_rest(setup, muted, bend: bend)
  reading = heard else return at_rest
  Reading {
    strings: List.filled_by(string_count, i => if muted[i] {
      at_rest.strings[i]
    } else {
      reading.strings[i]
    }),
  }
}

fn Reading.build(
  setup: Setup,
  pitch_of: fn(Int) -> Pitch,
  measure: fn(Int, Int) -> (F64, Activity),
) -> Reading {
  Reading {
    strings: List.filled_by(string_count, i => StringReading {
      overtones: List.filled_by(overtone_count, k => {
        (level, activity) = measure(i, k)
        hertz = overtone_hertz(pitch_of(i), k)
        OvertoneReading {
          note: Note.nearest(hertz),
          unbent: setup.note(i, k),
          hertz,
          level,
          activity,
        }
      }),
    }),
  }
}

// The overtone that speaks for a string: the loudest of those that are doing the most.
pub fn StringReading.lead(self) -> OvertoneReading {
  claim any overtone in @overtones { identical(overtone, result) }
  claim every overtone in @overtones { Int(overtone.activity) <= Int(result.activity) }
  claim every overtone in @overtones {
    overtone.activity != result.activity or overtone.level <= result.level
  }

  @overtones.max_by(overtone => (Int(overtone.activity), overtone.level))
    else panic("a string has overtones")
}

// The loudest overtone that's feeding itself, on any string.
pub fn Reading.howl(self) -> OvertoneReading? {
  claim if result is some(howl) {
    howl.activity == :feeding and any string in @strings { identical(string.lead(), howl) }
  }

  claim if result is some(howl) {
    every string in @strings {
      every overtone in string.overtones {
        overtone.activity != :feeding or overtone.level <= howl.level
      }
    }
  }

  claim if result is none {
    every string in @strings {
      every overtone in string.overtones { overtone.activity != :feeding }
    }
  }

  leads = @strings.map(string => string.lead())
  leads.filter(lead => lead.activity == :feeding).max_by(lead => lead.level)
}

// The notes that are sounding, loudest first, each with the overtone that's strongest in it.
pub fn Reading.chord(self) -> List<OvertoneReading> {
  // So nothing of a muted string is drawn crossing the room.
  claim every overtone in result { overtone.level >= audible_level }

  var chord = List<OvertoneReading>()
  overtones = @strings.flat_map(string => string.overtones)
  for overtone in overtones.filter(it => it.level >= audible_level).sorted_by(it => -it.level) {
    if not chord.any(other => other.note == overtone.note) { chord.push(overtone) }
  }

  chord
}
