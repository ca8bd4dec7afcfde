// A plan is a request that a child has taken up. Its beats run from its start through its meeting,
// which may be past the end of the round.
import ./planner { Request, is_in_step }
import ./routine { BeltSteps, RoundLength, Routine }
import ./speed { walking }

pub fn covers(plan: Request, beat: Int) -> Bool { plan.start <= beat <= plan.meeting }

// The beat belongs to a plan that's kept in tune.
pub fn is_kept_in_tune(plans: [Request], beat: Int) -> Bool {
  claim result == any plan in plans { plan.keeps_in_tune and plan.start <= beat <= plan.meeting }

  plans.any(plan => plan.keeps_in_tune and covers(plan, beat))
}

pub fn share_a_beat(one: Request, other: Request) -> Bool {
  claim result == any beat: Int { covers(one, beat) and covers(other, beat) }

  covers(one, other.start) or covers(other, one.start)
}

// The plans in order, with a new one in place of those that share a beat with it.
pub fn with_plan(plans: [Request], new: Request) -> List<Request> {
  claim every plan: Request {
    result.has(plan) == (plan == new or (plans.has(plan) and not share_a_beat(plan, new)))
  }

  var all = plans.filter(plan => plan.meeting < new.start)
  all.push(new)
  all.append(plans.filter(plan => plan.start > new.meeting))
  all
}

// The plan with its meeting no later than the last beat, if that leaves a beat for the harmony. A
// plan's start never moves, so otherwise it has to wait for a longer round.
pub fn in_use(plan: Request, beats: Size) -> Request? {
  claim (result is not none) == (plan.start < beats - 1)
  claim if result is some(used) {
    used.meeting == min(plan.meeting, beats - 1)
      and used.start == plan.start
      and used.harmony == plan.harmony
      and used.may_reverse == plan.may_reverse
      and used.keeps_in_tune == plan.keeps_in_tune
  }

  if plan.start >= beats - 1 { return none }
  Request { ..plan, meeting: min(plan.meeting, beats - 1) }
}

// A request as the planner's fields show it. It's the same as `in_use` wherever that has an answer.
// But the fields can't be left empty, so here the start moves back too if it has to.
pub fn as_wish(request: Request, beats: RoundLength) -> Request {
  meeting = min(request.meeting, beats - 1)
  Request { ..request, meeting, start: min(request.start, meeting - 1) }
}

// The routine takes up the plan's harmony at its start, and is with Gran on its meeting beat.
pub fn fits(plan: Request, moves: Routine, belt_steps: BeltSteps) -> Bool {
  spec meeting = min(plan.meeting, moves.beats() - 1)
  claim result
    == (plan.start < meeting
      and moves.speeds[plan.start] == plan.harmony
      and is_in_step(moves, meeting, belt_steps)
      and moves.speeds[meeting] == walking)

  used = in_use(plan, moves.beats()) else return false
  moves.speeds[used.start] == used.harmony
    and moves.lead_on(used.meeting, belt_steps) == 0
    and moves.speeds[used.meeting] == walking
}
