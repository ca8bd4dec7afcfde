// Works out a child's plans afresh after a change. They can be done one after another, since each
// depends only on the beats before it, as the proofs at the end show.
part of child

// The beat belongs to a plan that starts on `from` or later.
pub spec fn Child.is_planned(self, beat: Size, from: Size) -> Bool {
  any plan in @plans { plan.start >= from and covers(plan, beat) }
}

// What the planner makes of a plan, from wherever the beats before it leave this child. There's
// none if it refuses, or if the round leaves no beat for the harmony.
spec fn Child.planned(self, plan: Request, belt_steps: BeltSteps) -> Routine? {
  used = in_use(plan, @routine.beats()) else return none
  some(planner.propose(@routine, used, @limit, belt_steps).routine) catch _ { none }
}

pub fn Child.routine_for(self, plan: Request, belt_steps: BeltSteps) -> Routine? {
  claim result == @planned(plan, belt_steps)

  used = try in_use(plan, @routine.beats())
  some(planner.propose(@routine, used, @limit, belt_steps).routine) catch _ { none }
}

// The plan's beats are the planner's, and it fits. If there's no room for it, they're as before.
pub spec fn Child.has_worked_out(
  self,
  plan: Request,
  before: Routine,
  belt_steps: BeltSteps,
) -> Bool {
  proposed = @routine_for(plan, belt_steps)
  (proposed is none or fits(plan, @routine, belt_steps)) and every beat, speed in @routine.speeds {
    not covers(plan, beat) or speed == (proposed else before).speeds.get(beat)
  }
}

// This child is `before` with each plan that starts on `from` or later worked out afresh, and no
// other beat changed.
pub spec fn Child.is_replanned(self, before: Child, belt_steps: BeltSteps, from: Size) -> Bool {
  self == Child { ..before, routine: @routine }
    and @routine.beats() == before.routine.beats()
    and (every beat, speed in @routine.speeds {
      @is_planned(beat, from: from) or speed == before.routine.speeds[beat]
    })
    and every plan in @plans {
      plan.start < from or @has_worked_out(plan, before.routine, belt_steps)
    }
}

// Works out each plan that starts on `from` or later, in order.
pub fn Child.replanned(self, belt_steps: BeltSteps, from: Size = 0) -> Child {
  claim result.is_replanned(self, belt_steps, from: from)

  var child = copy self
  for at, plan in @plans {
    invariant child.routine.beats() == @routine.beats()
    invariant every beat, speed in child.routine.speeds {
      speed == @routine.speeds[beat]
        or any done in 0..at { @plans[done].start >= from and covers(@plans[done], beat) }
    }

    invariant every done in 0..at {
      @plans[done].start < from or child.has_worked_out(@plans[done], @routine, belt_steps)
    }

    if plan.start < from { continue }
    proposed = child.routine_for(plan, belt_steps) else continue
    spec earlier = child
    child.routine = child.routine.spliced(proposed, plan.start, plan.meeting + 1)
    proof is_worked_out_by_splicing(earlier, child, plan, @routine, belt_steps)
    prove every done in 0..at {
      @plans[done].start < from or child.has_worked_out(@plans[done], @routine, belt_steps)
    } by {
      stays_worked_out(earlier, child, @plans[done], @routine, belt_steps)
    }
  }

  child
}

// The two have the same limit and round, and the same speeds before the beat `end`.
pub spec fn are_alike_until(one: Child, other: Child, end: Int) -> Bool {
  one.limit == other.limit
    and one.routine.beats() == other.routine.beats()
    and every beat, speed in one.routine.speeds {
      beat >= end or speed == other.routine.speeds[beat]
    }
}

proof fn depends_on_earlier_beats(one: Child, other: Child, plan: Request, belt_steps: BeltSteps) {
  require are_alike_until(one, other, plan.start)
  claim one.routine_for(plan, belt_steps) == other.routine_for(plan, belt_steps)
}

pub proof fn is_worked_out_by_splicing(
  earlier: Child,
  now: Child,
  plan: Request,
  before: Routine,
  belt_steps: BeltSteps,
) {
  require are_alike_until(now, earlier, plan.start)
  require earlier.routine_for(plan, belt_steps) is some(proposed)
    and every beat, speed in now.routine.speeds {
      beat > plan.meeting or speed == proposed.speeds.get(beat)
    }

  claim now.has_worked_out(plan, before, belt_steps)

  depends_on_earlier_beats(now, earlier, plan, belt_steps)
  meeting = min(plan.meeting, now.routine.beats() - 1)
  if earlier.routine_for(plan, belt_steps) is some(moves) {
    prove now.routine.speeds[..meeting] == moves.speeds[..meeting]
  }
}

// A change after a plan's meeting doesn't disturb it.
pub proof fn stays_worked_out(
  earlier: Child,
  now: Child,
  plan: Request,
  before: Routine,
  belt_steps: BeltSteps,
) {
  require are_alike_until(now, earlier, plan.meeting + 1)
  claim if earlier.has_worked_out(plan, before, belt_steps) {
    now.has_worked_out(plan, before, belt_steps)
  }
}
