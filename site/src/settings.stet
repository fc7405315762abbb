// What the player has chosen on the guitar and the amplifier. A silence leaves all of it as it is.
import ./amp { Gain }
import ./controls { Controls }
import ./pitch { Fret, StringIndex, Tuning }
import ./setup { Pickup, Setup }
import ./speakers { Volume }

const defaults = Controls {}

pub var gain: Gain = defaults.gain
pub var volume: Volume = defaults.volume
pub var setup: Setup = defaults.setup
pub var muted: [Bool; 6] = defaults.muted

pub fn toggle_mute(string: StringIndex) { @muted[string] = not @muted[string] }
pub fn set_gain(value: Gain) { @gain = value }
pub fn set_volume(value: Volume) { @volume = value }
pub fn set_tuning(tuning: Tuning) { @setup.tuning = tuning }
pub fn set_pickup(pickup: Pickup) { @setup.pickup = pickup }
pub fn set_fret(string: StringIndex, fret: Fret) { @setup.frets[string] = fret }
pub fn open_strings() { @setup.frets = [0; 6] }
pub fn set_capo(fret: Fret) { @setup.capo = fret }
