// Where a routine has someone at a moment. It's read from the same distance as their sound is.
import ./routine { Routine }
import ./speed { Speed, steps_per_tile }

const instants_per_beat = 1000

// `steps` goes on counting through later laps, and `tile` is the one under their feet.
pub data Stance { steps: F64, speed: Speed, tile: Size }

pub fn Stance.of(routine: Routine, beats: F64, tile_count: Size) -> Stance {
  require tile_count > 0

  // To the thousandth of a beat, they're drawn at the distance that's proved never to jump.
  claim every now in 0..1 << 40 {
    if F64(now) == (beats * 1000.0).floor() {
      result.steps == F64(routine.distance_at(now, 1000)) / 1000.0
        and result.speed == routine.speed_on(now / 1000)
    }
  }

  instant = Size((beats * F64(instants_per_beat)).floor().to_int_clamped(0, 1 << 40))
  distance = routine.distance_at(instant, instants_per_beat)
  speed = routine.speed_on(instant / instants_per_beat)

  // On the seam between two tiles, someone who's going backward is about to play the earlier one.
  ahead = if speed < 0 { distance - 1 } else { distance }
  tile = ahead.floor_div(steps_per_tile * instants_per_beat).floor_mod(tile_count)
  Stance { steps: F64(distance) / F64(instants_per_beat), speed, tile }
}

// They're at one place on the loop and going at one speed, so they sing in unison.
pub fn Stance.is_in_step_with(self, other: Stance, belt_steps: Int) -> Bool {
  laps_apart = (@steps - other.steps) / F64(belt_steps)
  @speed == other.speed and laps_apart.is_near(laps_apart.round(), 1e-7)
}

test "a stance follows the routine, forward and backward" {
  dash = Routine { speeds: [90, -120, -120] }
  expect Stance.of(dash, 0.5, 8) == Stance { steps: 45.0, speed: 90, tile: 0 }
  expect Stance.of(dash, 1.25, 8) == Stance { steps: 60.0, speed: -120, tile: 0 }
  expect Stance.of(dash, 2.5, 8) == Stance { steps: -90.0, speed: -120, tile: 6 }
}

test "being in step allows for laps, but passing someone isn't enough" {
  gran = Stance { steps: 30.0, speed: 60, tile: 0 }
  expect Stance { ..gran, steps: 510.0 }.is_in_step_with(gran, 480)
  expect not Stance { ..gran, steps: 31.0 }.is_in_step_with(gran, 480)
  expect not Stance { ..gran, speed: 90 }.is_in_step_with(gran, 480)
}

test "a child who drifts is drawn where their steps add up to, round after round" (moves: Routine) {
  var walked = 0, beat = 0
  for _round in 0..10 {
    for pace in moves.speeds {
      stance = Stance.of(moves, F64(beat) + 0.5, 12)
      halfway = F64(walked) + F64(pace) / 2.0
      expect stance.steps == halfway and stance.speed == pace

      // A quarter of a step on, nobody is on a seam.
      just_ahead = halfway + if pace < 0 { -0.25 } else { 0.25 }
      expect F64(stance.tile) == (just_ahead / 60.0).floor().floor_mod(12.0)
      walked += pace
      beat += 1
    }
  }
}
