// All that the player decides, as the rig is told it.
import ./air { Pose }
import ./amp { Gain }
import ./pitch { Bend }
import ./setup { Setup }
import ./speakers { Volume }

pub data Controls {
  is_on: Bool = false,
  pose: Pose = Pose { distance: 1.0, degrees: 0.0 },
  gain: Gain = 7.0,
  volume: Volume = 50,
  setup: Setup = Setup {},
  bend: Bend = 0.0,
  muted: [Bool; 6] = [false; 6],
}
