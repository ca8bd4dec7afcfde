// A child's wish, and how it becomes a plan: by being given, or by a routine that happens to match.
part of child

pub fn Child.set_wish(edit self, wish: Request) {
  claim self == Child { ..old self, wish: @wish }
  claim if wish.meeting < @routine.beats() { @wish == wish }

  @wish = as_wish(wish, @routine.beats())
}

pub fn Child.proposal(self, belt_steps: BeltSteps) -> Proposal {
  planner.propose(@routine, @wish, @limit, belt_steps)
}

// The beat on which the first plan after the wish starts, or the end of the round if that's sooner.
pub fn Child.start_of_next_plan(self) -> Size {
  claim @wish.meeting < result <= @routine.beats()
  claim every plan in @plans { plan.start <= @wish.meeting or plan.start >= result }
  claim result == @routine.beats() or any plan in @plans { plan.start == result }

  next = @plans.first_where(plan => plan.start > @wish.meeting) else return @routine.beats()
  min(next.start, @routine.beats())
}

// The child with their wish among their plans, and the proposal's beats until their next plan.
pub fn Child.taking_up(self, belt_steps: BeltSteps) -> Child? {
  claim (result is none) == (@routine_for(@wish, belt_steps) is none)
  claim if result is some(given) and @routine_for(@wish, belt_steps) is some(proposed) {
    given == Child { ..self, routine: given.routine, plans: given.plans, is_on_belt: true }
      and given.plans == with_plan(@plans, @wish)
      and given.routine.beats() == @routine.beats()
      and every at, now in given.routine.speeds {
        now == if at < @start_of_next_plan() { proposed.speeds[at] } else { @routine.speeds[at] }
      }
  }

  claim if result is some(given) {
    every at in @wish.meeting..@start_of_next_plan() { given.routine.speeds[at] == walking }
  }

  proposed = try @routine_for(@wish, belt_steps)
  moves = @routine.spliced(proposed, @wish.start, @start_of_next_plan())
  Child { ..self, routine: moves, plans: with_plan(@plans, @wish), is_on_belt: true }
}

// This child has taken up the wish of `before`, and had the later plans worked out afresh. They're
// unchanged if the planner refused.
pub spec fn Child.is_given_wish(self, before: Child, belt_steps: BeltSteps) -> Bool {
  given = before.taking_up(belt_steps) else return self == before
  @is_replanned(given, belt_steps, from: before.wish.meeting) and fits(@wish, @routine, belt_steps)
}

// The child as they'd be if they were given their wish, or as they are if the planner refuses.
pub fn Child.following_wish(self, belt_steps: BeltSteps) -> Child {
  claim result.is_given_wish(self, belt_steps)
  claim result.routine.beats() == @routine.beats() and result.limit == @limit

  given = @taking_up(belt_steps) else return self
  given.replanned(belt_steps, from: @wish.meeting)
}

// The planner has a routine for the wish, and giving it would change no beat.
pub fn Child.matches_wish(self, belt_steps: BeltSteps) -> Bool {
  @routine_for(@wish, belt_steps) is not none and @following_wish(belt_steps).routine == @routine
}

// The wish is one of the child's plans, and they have just the routine that it would give them.
pub fn Child.is_following_wish(self, belt_steps: BeltSteps) -> Bool {
  claim result
    == ((any plan in @plans { in_use(plan, @routine.beats()) == @wish })
      and @planned(@wish, belt_steps) is not none
      and @following_wish(belt_steps).routine == @routine)

  // The harm: the child is said to be doing what they aren't.
  claim if result { fits(@wish, @routine, belt_steps) }

  @plans.any(plan => in_use(plan, @routine.beats()) == @wish) and @matches_wish(belt_steps)
}

// The page calls a routine that matches the proposal a plan, however it was made. That's all there
// is to go by in a song that was saved without its plans. Plain walking needs no plan, and it's
// what a plan that's removed leaves behind.
pub fn Child.with_implied_plan(self, belt_steps: BeltSteps) -> Child {
  spec is_implied = @matches_wish(belt_steps)
    and (every plan in @plans { not share_a_beat(plan, @wish) })
    and any beat in @wish.start..@wish.meeting { @routine.speeds[beat] != walking }
  claim result == Child { ..self, plans: result.plans }
  claim result.plans == if is_implied { with_plan(@plans, @wish) } else { @plans }

  if @plans.any(plan => share_a_beat(plan, @wish))
      or @routine.speeds[@wish.start..@wish.meeting].all(speed => speed == walking)
      or not @matches_wish(belt_steps) {
    return self
  }

  Child { ..copy self, plans: with_plan(@plans, @wish) }
}
