// Where things are in the picture of the room.
import ./air { Pose }

pub const width = 960.0
pub const height = 470.0

pub const units_per_meter = 280.0
pub const speaker_x = 236.0
pub const rail_y = 24.0

// From the rail down to the middle of the guitar's body.
pub const drop = 268.0

pub fn x_of(meters: F64) -> F64 { speaker_x + meters * units_per_meter }

// The middle of the guitar's body, and how many degrees its strap leans clockwise.
pub data Placement { x: F64, y: F64, lean: F64 }

pub fn place(pose: Pose, hook: F64) -> Placement {
  x = x_of(pose.distance)
  lean = ((x_of(hook) - x) / drop).asin()
  Placement { x, y: rail_y + drop * lean.cos(), lean: lean.to_degrees() }
}

// How far the guitar is turned from the viewer, in radians. Like an actor, it cheats toward the
// audience when it faces along the room, or else its strings would be hidden when they matter most.
pub fn yaw(pose: Pose) -> F64 {
  (pose.degrees - 90.0 + 48.0 * pose.degrees.to_radians().cos()).to_radians()
}

pub fn Placement.transform(self) -> Text {
  "translate({@x.to_fixed(1)} {@y.to_fixed(1)}) rotate({@lean.to_fixed(2)})"
}
