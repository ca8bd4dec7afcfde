// Why plans can be worked out one after another: each depends only on the beats before it.
import ./child { Child }
import ./planner { Request }
import ./routine { BeltSteps, Routine }

// The two have the same limit and round, and the same speeds before the beat `end`.
pub spec fn are_alike_until(one: Child, other: Child, end: Int) -> Bool {
  one.limit == other.limit
    and one.routine.beats() == other.routine.beats()
    and every beat, speed in one.routine.speeds {
      beat >= end or speed == other.routine.speeds[beat]
    }
}

proof fn depends_on_earlier_beats(one: Child, other: Child, plan: Request, belt_steps: BeltSteps) {
  require are_alike_until(one, other, plan.start)
  claim one.routine_for(plan, belt_steps) == other.routine_for(plan, belt_steps)
}

pub proof fn is_worked_out_by_splicing(
  earlier: Child,
  now: Child,
  plan: Request,
  before: Routine,
  belt_steps: BeltSteps,
) {
  require are_alike_until(now, earlier, plan.start)
  require earlier.routine_for(plan, belt_steps) is some(proposed)
    and every beat, speed in now.routine.speeds {
      beat > plan.meeting or speed == proposed.speeds.get(beat)
    }

  claim now.has_worked_out(plan, before, belt_steps)

  depends_on_earlier_beats(now, earlier, plan, belt_steps)
  meeting = min(plan.meeting, now.routine.beats() - 1)
  if earlier.routine_for(plan, belt_steps) is some(moves) {
    prove now.routine.speeds[..meeting] == moves.speeds[..meeting]
  }
}

// A change after a plan's meeting doesn't disturb it.
pub proof fn stays_worked_out(
  earlier: Child,
  now: Child,
  plan: Request,
  before: Routine,
  belt_steps: BeltSteps,
) {
  require are_alike_until(now, earlier, plan.meeting + 1)
  claim if earlier.has_worked_out(plan, before, belt_steps) {
    now.has_worked_out(plan, before, belt_steps)
  }
}
