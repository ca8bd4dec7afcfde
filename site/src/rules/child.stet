// A child, and what's always true of their routine, their limit and their plans. All that can be
// done to one is in the parts, in child/.
import json { Json }
import ./planner { Proposal, Request }
import ./plans { as_wish, covers, fits, in_use, is_kept_in_tune, share_a_beat, with_plan }
import ./routine { Beat, BeltSteps, RoundLength, Routine }
import ./speed { Limit, Speed, is_named, slowed_to_named, walking }

part child/edits, child/wishes, child/replanning, child/advice, child/saved

pub type Child {
  pub readonly routine: Routine,
  pub readonly limit: Limit,
  // What was last asked of the planner, which the routine may or may not follow.
  pub readonly wish: Request,
  // The wishes that were taken up, until they're replaced, removed or drawn over.
  pub readonly plans: List<Request> = [],
  pub readonly is_on_belt: Bool,
}
  claim every speed in @routine.speeds { -@limit <= speed <= @limit }
  claim @wish.meeting < @routine.speeds.size
  // The plans are in order, and no two share a beat.
  // allow(slow-guard): no more than twelve can be, so the test of a longer list soon fails.
  claim every later in 0..@plans.size {
    every earlier in 0..later { @plans[earlier].meeting < @plans[later].start }
  }
  // A plan that's kept in tune has only its harmony and named speeds, even while it doesn't fit.
  // allow(slow-guard): a routine has at most 24 beats.
  claim every plan in @plans {
    every beat, speed in @routine.speeds {
      not (plan.keeps_in_tune and covers(plan, beat)) or speed == plan.harmony or is_named(speed)
    }
  }

// A child who's waiting beside the belt, and would walk with the grown-up.
pub fn Child.new(beats: RoundLength, limit: Limit) -> Child {
  claim result.routine.beats() == beats

  Child {
    routine: Routine { speeds: List.filled(beats, walking) },
    limit,
    wish: Request { harmony: limit, start: 0, meeting: max(beats * 3 / 4, 1), may_reverse: true },
    is_on_belt: false,
  }
}
