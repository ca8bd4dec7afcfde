// Joins the planner's proofs to the playhead's. A plan may gain or lose a lap, so it's heard to
// meet Gran only because the tape is as long as the belt that the planner was given.
import ../rules/child { Child }
import ../rules/meeting { keeps_every_meeting, meets_in_every_round }
import ../rules/planner { Request, meets_on }
import ../rules/routine { Beat, BeltSteps, Routine, steady_walk }
import ../rules/song { Song }
import ../voice/recording { Tape }
import ./playhead { sound_under }

spec fn is_as_long_as(tape: Tape, belt_steps: BeltSteps) -> Bool {
  60 * tape.samples.size == belt_steps * tape.beat_samples
}

// The belt that's drawn, the one that the planner is given and the tape have the same length.
pub proof fn has_one_length(piece: Song) {
  claim if piece.recording().tape() returns tape {
    tape.samples.size == piece.printed().tiles.size * tape.beat_samples
      and is_as_long_as(tape, piece.belt_steps())
  }
}

// From the meeting beat of any round to the end of that round, the child reads just what Gran does.
pub proof fn sings_with_gran(
  tape: Tape,
  belt_steps: BeltSteps,
  routine: Routine,
  meeting: Beat,
  instant: Size,
) {
  require is_as_long_as(tape, belt_steps) and meets_on(routine, meeting, belt_steps)
  require instant / tape.beat_samples % routine.beats() >= meeting

  claim identical(sound_under(tape, routine, instant), sound_under(tape, steady_walk, instant))

  meets_in_every_round(routine, meeting, belt_steps, instant, tape.beat_samples)
}

// So does a child whose tab has no warning, on the meeting beat of each of their plans.
pub proof fn sings_with_gran_at_every_meeting(
  tape: Tape,
  belt_steps: BeltSteps,
  child: Child,
  plan: Request,
  instant: Size,
) {
  require is_as_long_as(tape, belt_steps)
  require child.warning(belt_steps) is none and child.plans.has(plan)
  require instant / tape.beat_samples % child.routine.beats()
    == min(plan.meeting, child.routine.beats() - 1)

  claim identical(
    sound_under(tape, child.routine, instant),
    sound_under(tape, steady_walk, instant),
  )

  keeps_every_meeting(child, plan, belt_steps, instant, tape.beat_samples)
}
