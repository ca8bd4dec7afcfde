// What the page tells someone about a child: a warning on their tab, or a later meeting to try.
part of child

pub table Warning | text: Str {
  misfit          | "plan doesn't fit"
  drift           | "meetings drift"
}

// Why the child may miss a meeting. Either there was no room for one of their plans, or the round
// ends out of step, and so the next begins somewhere that the plans didn't count on.
pub fn Child.warning(self, belt_steps: BeltSteps) -> Warning? {
  spec all_fit = every plan in @plans { fits(plan, @routine, belt_steps) }
  spec ends_in_step = planner.is_in_step(@routine, @routine.beats(), belt_steps)
  claim (result == :misfit) == not all_fit
  claim (result == :drift) == (all_fit and @plans.size > 0 and not ends_in_step)

  if @plans.any(plan => not fits(plan, @routine, belt_steps)) { return :misfit }
  if @plans.is_empty() or @routine.lead_on(@routine.beats(), belt_steps) == 0 { return none }
  :drift
}

spec fn Child.can_meet_on(self, meeting: Beat, belt_steps: BeltSteps) -> Bool {
  require @wish.meeting < meeting < @routine.beats()

  _ = planner.propose(@routine, Request { ..@wish, meeting }, @limit, belt_steps) catch _ {
    return false
  }

  true
}

// The first beat after the wished-for one on which a meeting would work.
pub fn Child.later_meeting(self, belt_steps: BeltSteps) -> Beat? {
  claim if result is some(later) {
    @wish.meeting < later < @routine.beats() and @can_meet_on(later, belt_steps)
  }

  claim every sooner in @wish.meeting + 1..(result else @routine.beats()) {
    not @can_meet_on(sooner, belt_steps)
  }

  for meeting in @wish.meeting + 1..@routine.beats() {
    _ = planner.propose(@routine, Request { ..@wish, meeting }, @limit, belt_steps) catch _ {
      continue
    }

    return meeting
  }

  none
}
