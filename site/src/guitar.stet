// Six strings on one body. They all hear the same sound, and share one pickup.
import ./guitar_string { GuitarString, keeps_the_rules }
import ./overtone { Pressure, Rate }
import ./pitch { StringIndex, string_count }
import ./setup { Setup }

// A tap is a knock on the body, which every string feels. A palm stops them all for an instant.
pub type Strike = tap | palm | pluck(StringIndex)

const tap_strength = 0.16
const pluck_strength = 0.9

pub type Guitar { pub readonly strings: List<GuitarString> }
  claim @strings.size == string_count

pub fn Guitar.new(setup: Setup, rate: Rate) -> Guitar {
  Guitar { strings: List.filled_by(string_count, i => GuitarString(i, setup, rate)) }
}

// Moves on by one sample, and returns what the pickup sends to the amplifier.
pub fn Guitar.advance(edit self, returning: Pressure) -> F64 {
  claim every i in 0..string_count { keeps_the_rules(old @strings[i], @strings[i], returning) }
  claim identical(result, @strings.sum(string => string.signal()))
  claim if old @strings.all(string => string.is_muted) { result == 0.0 }

  var signal = 0.0
  for i in 0..string_count { signal += @strings[i].advance(returning) }
  signal
}

pub fn Guitar.set_muted(edit self, string: StringIndex, is_muted: Bool) {
  claim @strings[string].is_muted == is_muted
  claim @strings[string].is_no_louder_than(old @strings[string])
  claim every other in 0..string_count {
    other == string or identical(@strings[other], old @strings[other])
  }

  @strings[string].set_muted(is_muted)
}

pub fn Guitar.strike(edit self, strike: Strike) {
  claim every i in 0..string_count { @strings[i].is_muted == old @strings[i].is_muted }

  match strike {
    :pluck(string) => @strings[string].strike(pluck_strength)
    :palm => {
      for edit string in @strings { string.stop() }
    }
    :tap => {
      // The body rocks, so the strings on one side go up as those on the other go down.
      for i, edit string in @strings {
        string.strike(if i < 3 { tap_strength } else { -tap_strength })
      }
    }
  }
}

pub fn Guitar.retune(edit self, setup: Setup, rate: Rate) {
  claim every i in 0..string_count { @strings[i].is_no_louder_than(old @strings[i]) }

  for i, edit string in @strings { string.retune(i, setup, rate) }
}
