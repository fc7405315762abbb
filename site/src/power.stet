// Whether the sound is off, loading or playing. This is the one place to ask.

// It's loading from when it's switched on until the sound is ready.
type Power = off | loading | playing

var power = Power.off
pub live is_on = @power != :off
pub live is_playing = @power == :playing
pub live is_loading = @power == :loading

var silences = 0

pub fn start_loading() { @power = :loading }
pub fn start_playing() { @power = :playing }

pub fn switch_off() {
  @power = :off
  @silences += 1
}

// The time from one silence to the next. Code that waits keeps the spell that it began in, and so
// notices even a silence that was over before it next looked.
pub type Spell { silences_before: Int }

pub fn this_spell() -> Spell { Spell { silences_before: @silences } }
pub fn Spell.is_over(self) -> Bool { self != this_spell() }
