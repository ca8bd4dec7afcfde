// A meeting is planned for the first round. These proofs show that it comes again in every round.
import ./child { Child }
import ./planner { Request, is_in_step, meets_on }
import ./routine { Beat, BeltSteps, Resolution, Routine, steady_walk, total }
import ./speed { steps_per_tile, walking }

// At each instant from the meeting beat of any round to the end of that round, the child is at
// Gran's place on the loop and going at her speed.
pub proof fn meets_in_every_round(
  routine: Routine,
  meeting: Beat,
  belt_steps: BeltSteps,
  instant: Size,
  resolution: Resolution,
) {
  require meets_on(routine, meeting, belt_steps)
  require instant / resolution % routine.beats() >= meeting

  claim routine.speed_on(instant / resolution) == steady_walk.speed_on(instant / resolution)
  claim routine.distance_at(instant, resolution).floor_mod(belt_steps * resolution)
    == steady_walk.distance_at(instant, resolution).floor_mod(belt_steps * resolution)

  beat = instant / resolution
  in_step_in_every_round(routine, meeting, belt_steps, beat)
  laps = (routine.steps_by(beat) - beat * steps_per_tile).floor_div(belt_steps)
  prove routine.steps_by(beat) == beat * steps_per_tile + laps * belt_steps
  prove steady_walk.steps_by(beat) == beat * steps_per_tile
}

// A child whose tab has no warning is at Gran's place on the loop, and going at her speed, all
// through the meeting beat of each of their plans, in every round.
pub proof fn keeps_every_meeting(
  child: Child,
  plan: Request,
  belt_steps: BeltSteps,
  instant: Size,
  resolution: Resolution,
) {
  require child.warning(belt_steps) is none and child.plans.has(plan)
  require instant / resolution % child.routine.beats()
    == min(plan.meeting, child.routine.beats() - 1)

  claim child.routine.speed_on(instant / resolution) == steady_walk.speed_on(instant / resolution)
  claim child.routine.distance_at(instant, resolution).floor_mod(belt_steps * resolution)
    == steady_walk.distance_at(instant, resolution).floor_mod(belt_steps * resolution)

  beat = instant / resolution
  carries_no_gap(child.routine, belt_steps, beat)
  laps = (child.routine.steps_by(beat) - beat * steps_per_tile).floor_div(belt_steps)
  prove child.routine.steps_by(beat) == beat * steps_per_tile + laps * belt_steps
  prove steady_walk.steps_by(beat) == beat * steps_per_tile
}

// If a round ends in step, a beat that's in step in the first round is in every round.
proof fn carries_no_gap(routine: Routine, belt_steps: BeltSteps, beat: Size) {
  require is_in_step(routine, routine.beats(), belt_steps)
  require is_in_step(routine, beat % routine.beats(), belt_steps)
  claim is_in_step(routine, beat, belt_steps)

  beats = routine.beats()
  gain = total(routine.speeds) - beats * steps_per_tile
  lead = total(routine.speeds[..beat % beats]) - beat % beats * steps_per_tile
  prove gain.floor_mod(belt_steps) == 0 and lead.floor_mod(belt_steps) == 0
  prove routine.steps_by(beat) - beat * steps_per_tile == beat / beats * gain + lead
}

proof fn in_step_in_every_round(
  routine: Routine,
  meeting: Beat,
  belt_steps: BeltSteps,
  beat: Size,
) {
  require meets_on(routine, meeting, belt_steps) and beat % routine.beats() >= meeting
  claim is_in_step(routine, beat, belt_steps)

  beats = routine.beats()
  lead = total(routine.speeds[..meeting]) - meeting * steps_per_tile
  prove every later in meeting..=beats {
    total(routine.speeds[..later]) == lead + later * steps_per_tile
  }

  prove total(routine.speeds) == lead + beats * steps_per_tile

  // Each round gains the same whole number of laps.
  prove routine.steps_by(beat) - beat * steps_per_tile == (beat / beats + 1) * lead
}
