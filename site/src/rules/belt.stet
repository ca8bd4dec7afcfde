// Where someone is as seen from the hall. This is only for the picture and the stereo, since
// pitch depends on motion over the belt alone.
import ./speed { Speed }

// How fast the belt itself moves, in steps a beat.
pub const belt_speed: Speed = 20

// The phrase begins a little to the left of the viewer, where its first words can be read.
const entrance = -0.125

// How far round the hall a point of the belt has been carried, in laps. At 0 it's nearest to the
// viewer, and it goes on to their right.
pub fn laps_round_hall(steps_along_belt: F64, beats: F64, belt_steps: Int) -> F64 {
  (entrance + (steps_along_belt + F64(belt_speed) * beats) / F64(belt_steps)).floor_mod(1.0)
}

expect laps_round_hall(0.0, 6.0, 480) == 0.125
expect laps_round_hall(-240.0, 6.0, 480) == 0.625
