// Where the guitar hangs now, and the ways to move it. hanging.stet has the rules.
import ./hanging { Hanging, Hook, rail_end, rail_start }
import ./power

pub var hanging = Hanging()
pub live pose = @hanging.pose()

pub fn slide_to(meters: F64) { @hanging.hook = meters.clamp(rail_start, rail_end) }
pub fn turn_to(degrees: F64) { @hanging.turn = degrees.clamp(-180.0, 180.0) }
pub fn toggle_fan() { @hanging.is_fan_on = not @hanging.is_fan_on }
pub fn hold(meters: F64) { @hanging.hold(meters) }
pub fn let_go() { @hanging.let_go() }
pub fn park(hook: Hook) { @hanging.park(hook) }
pub fn shove() { @hanging.shove() }
pub fn advance(seconds: F64) { @hanging.advance(seconds, power.is_on) }
