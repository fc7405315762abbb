// Six strings on one body. They all hear the same sound, and share one pickup.
import ./guitar_string { GuitarString, keeps_the_rules }
import ./overtone { Pressure, Rate }
import ./pitch { Pitch, StringIndex, string_count }
import ./setup { Pickup, Setup }

// A tap is a knock on the body, which every string feels. A palm stops them all for an instant.
pub type Strike = tap | palm | pluck(StringIndex)

// Whether it sets a string moving, and whether it lands on that string at all.
pub spec fn Strike.excites(self, string: Int) -> Bool {
  match self {
    :tap => true
    :palm => false
    :pluck(plucked) => plucked == string
  }
}

pub spec fn Strike.touches(self, string: Int) -> Bool { self is :palm or @excites(string) }

// What a tape does as the guitar arrives. `eased_count` finds it by the palm, so that comes first.
pub const fresh_start: List<Strike> = [:palm, :tap]

// How many of these strikes the listener hears fade in. That's up to the end of the last fresh
// start, and the player's own keep their attack.
pub fn eased_count(strikes: [Strike]) -> Int {
  start = strikes.find_last_where(strike => strike is :palm) else return 0
  min(start + fresh_start.size, strikes.size)
}

const tap_strength = 0.16
const pluck_strength = 0.9

pub type Guitar { pub readonly strings: List<GuitarString> }
  claim @strings.size == string_count

pub fn Guitar.new(setup: Setup, rate: Rate) -> Guitar {
  claim every string in result.strings { string.is_still() and not string.is_muted }
  claim every i in 0..string_count {
    result.strings[i].is_tuned_to(setup.pitch(i), setup.pickup, rate)
  }

  Guitar {
    strings: List.filled_by(string_count, i => GuitarString(setup.pitch(i), setup.pickup, rate)),
  }
}

pub spec fn Guitar.is_tuned_like(self, before: Guitar) -> Bool {
  every i in 0..string_count { @strings[i].is_tuned_like(before.strings[i]) }
}

// Moves on by one sample, and returns what the pickup sends to the amplifier.
pub fn Guitar.advance(edit self, returning: Pressure) -> F64 {
  claim every i in 0..string_count { keeps_the_rules(old @strings[i], @strings[i], returning) }
  claim identical(result, @strings.sum(string => string.signal()))
  claim if old @strings.all(string => string.is_muted) { result == 0.0 }
  claim @is_tuned_like(old self)

  var signal = 0.0
  for i in 0..string_count { signal += @strings[i].advance(returning) }
  signal
}

pub fn Guitar.set_muted(edit self, string: StringIndex, is_muted: Bool) {
  claim @strings[string].is_muted == is_muted and @is_tuned_like(old self)
  claim @strings[string].is_no_louder_than(old @strings[string])
  claim if not is_muted {
    identical(@strings[string].overtones, old @strings[string].overtones)
  }

  claim every other in 0..string_count {
    other == string or identical(@strings[other], old @strings[other])
  }

  @strings[string].set_muted(is_muted)
}

pub fn Guitar.strike(edit self, strike: Strike) {
  claim @is_tuned_like(old self)
  claim every i in 0..string_count { @strings[i].is_muted == old @strings[i].is_muted }
  claim every i in 0..string_count { strike.touches(i) or identical(@strings[i], old @strings[i]) }
  claim if strike is :palm {
    every string in @strings { string.is_still() }
  }

  match strike {
    :pluck(string) => @strings[string].strike(pluck_strength)
    :palm => {
      for edit string in @strings { string.stop() }
    }
    :tap => {
      // The body rocks, so the strings on one side go up as those on the other go down.
      for i, edit string in @strings {
        string.strike(if i < 3 { tap_strength } else { -tap_strength })
      }
    }
  }
}

pub fn Guitar.take_strikes(edit self, strikes: [Strike]) {
  claim @shows_only(strikes, old self) and @is_tuned_like(old self)

  for at, strike in strikes {
    invariant @shows_only(strikes[..at], old self)

    @strike(strike)
  }
}

// Whether these strikes account for all that has happened to it.
pub spec fn Guitar.shows_only(self, strikes: [Strike], before: Guitar) -> Bool {
  every i in 0..string_count {
    @strings[i].is_muted == before.strings[i].is_muted
      and (strikes.any(strike => strike.touches(i)) or identical(@strings[i], before.strings[i]))
      and (strikes.any(strike => strike.excites(i))
        or @strings[i].is_no_louder_than(before.strings[i]))
  }
}

pub fn Guitar.retune(edit self, pitches: [Pitch], pickup: Pickup, rate: Rate) {
  require pitches.size == string_count

  claim every i in 0..string_count {
    @strings[i].has_energies_of(old @strings[i])
      and @strings[i].is_muted == old @strings[i].is_muted
      and @strings[i].is_tuned_to(pitches[i], pickup, rate)
  }

  for i, edit string in @strings { string.retune(pitches[i], pickup, rate) }
}
