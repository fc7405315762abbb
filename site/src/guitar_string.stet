// One string, and the rule that a muted one feeds nothing back.
import ./overtone { Overtone, Pressure, Rate, grows_by_the_rule }
import ./pitch { Pitch }
import ./setup { Pickup, overtone_count, voice_of }

pub type GuitarString {
  pub readonly overtones: List<Overtone>,
  pub readonly pitch: Pitch,
  pub readonly is_muted: Bool = false,
}
  claim @overtones.size == overtone_count
  claim if @is_muted {
    every overtone in @overtones { overtone.is_still() }
  }

pub fn GuitarString.new(pitch: Pitch, pickup: Pickup, rate: Rate) -> GuitarString {
  claim result.is_still() and not result.is_muted
  claim result.is_tuned_to(pitch, pickup, rate)

  GuitarString {
    overtones: List.filled_by(overtone_count, i => Overtone(voice_of(pitch, i, pickup), rate)),
    pitch,
  }
}

// Whether a string kept the rules through one sample.
pub spec fn keeps_the_rules(
  before: GuitarString,
  after: GuitarString,
  returning: Pressure,
) -> Bool {
  if before.is_muted { return after.is_muted and after.is_still() }
  not after.is_muted and every i in 0..overtone_count {
    grows_by_the_rule(before.overtones[i], after.overtones[i], returning)
      and if returning == 0.0 { after.overtones[i].energy() <= before.overtones[i].energy() }
  }
}

pub spec fn GuitarString.is_still(self) -> Bool {
  every overtone in @overtones { overtone.is_still() }
}

pub spec fn GuitarString.is_no_louder_than(self, before: GuitarString) -> Bool {
  every i in 0..overtone_count { @overtones[i].energy() <= before.overtones[i].energy() }
}

pub spec fn GuitarString.has_energies_of(self, before: GuitarString) -> Bool {
  every i in 0..overtone_count { @overtones[i].energy() == before.overtones[i].energy() }
}

// Whether each overtone moves just as that of a new string at this pitch would.
pub spec fn GuitarString.is_tuned_to(self, pitch: Pitch, pickup: Pickup, rate: Rate) -> Bool {
  identical(@pitch, pitch)
    and every i in 0..overtone_count { @overtones[i].has_voice(voice_of(pitch, i, pickup), rate) }
}

pub spec fn GuitarString.is_tuned_like(self, before: GuitarString) -> Bool {
  identical(@pitch, before.pitch)
    and every i in 0..overtone_count { @overtones[i].has_voice_of(before.overtones[i]) }
}

// What the pickup should hear of it.
pub spec fn GuitarString.signal(self) -> F64 {
  if @is_muted { 0.0 } else { @overtones.sum(overtone => overtone.signal()) }
}

// Moves on by one sample, and returns what the string gives the pickup.
pub fn GuitarString.advance(edit self, returning: Pressure) -> F64 {
  claim keeps_the_rules(old self, self, returning) and @is_tuned_like(old self)
  claim if old @is_muted { identical(self, old self) }
  claim identical(result, @signal()) and if @is_muted { result == 0.0 }

  if @is_muted { return 0.0 }
  var signal = 0.0
  for edit overtone in @overtones {
    overtone.advance(returning)
    signal += overtone.signal()
  }

  signal
}

pub fn GuitarString.set_muted(edit self, is_muted: Bool) {
  claim @is_muted == is_muted and @is_no_louder_than(old self) and @is_tuned_like(old self)
  claim if not is_muted { identical(@overtones, old @overtones) }

  if is_muted { @stop() }
  @is_muted = is_muted
}

pub fn GuitarString.stop(edit self) {
  claim @is_muted == old @is_muted and @is_still() and @is_tuned_like(old self)

  for edit overtone in @overtones { overtone.stop() }
}

// Sets the string ringing, as if it had been pulled aside near the bridge.
pub fn GuitarString.strike(edit self, strength: F64) {
  require strength.abs() <= 1.0

  claim @is_muted == old @is_muted and @is_tuned_like(old self)

  if @is_muted { return }
  for i, edit overtone in @overtones { overtone.displace(strength / F64(i + 1)) }
}

pub fn GuitarString.retune(edit self, pitch: Pitch, pickup: Pickup, rate: Rate) {
  claim @is_muted == old @is_muted
  claim @has_energies_of(old self) and @is_tuned_to(pitch, pickup, rate)

  @pitch = pitch
  for i, edit overtone in @overtones { overtone.retune(voice_of(pitch, i, pickup), rate) }
}
