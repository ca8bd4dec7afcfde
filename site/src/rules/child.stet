// A child, whose routine is always within their speed limit.
import json { Json }
import ./planner { Proposal, Request }
import ./plans { as_wish, covers, fits, in_use, is_kept_in_tune, share_a_beat, with_plan }
import ./replanning { is_worked_out_by_splicing, stays_worked_out }
import ./routine { Beat, BeltSteps, RoundLength, Routine }
import ./speed { Limit, Speed, is_named, slowed_to_named, walking }

pub table Warning | text: Str {
  misfit          | "plan doesn't fit"
  drift           | "meetings drift"
}

pub type Child {
  pub readonly routine: Routine,
  pub readonly limit: Limit,
  // What was last asked of the planner, which the routine may or may not follow.
  pub readonly wish: Request,
  // The wishes that were taken up, until they're replaced, removed or drawn over.
  pub readonly plans: List<Request> = [],
  pub readonly is_on_belt: Bool,
}
  claim every speed in @routine.speeds { -@limit <= speed <= @limit }
  claim @wish.meeting < @routine.speeds.size
  // The plans are in order, and no two share a beat.
  // allow(slow-guard): no more than twelve can be, so the test of a longer list soon fails.
  claim every later in 0..@plans.size {
    every earlier in 0..later { @plans[earlier].meeting < @plans[later].start }
  }
  // A plan that's kept in tune has only its harmony and named speeds, even while it doesn't fit.
  // allow(slow-guard): a routine has at most 24 beats.
  claim every plan in @plans {
    every beat, speed in @routine.speeds {
      not (plan.keeps_in_tune and covers(plan, beat)) or speed == plan.harmony or is_named(speed)
    }
  }

pub Child is Json {
  version = 2

  fn upgrade(take old: ChildV1) -> Child {
    Child {
      routine: old.routine,
      limit: old.limit,
      wish: old.wish,
      plans: if old.plan is some(plan) { [Request { ..plan, keeps_in_tune: false }] } else { [] },
      is_on_belt: old.is_on_belt,
    }
  }
}

// A child as they were saved when they had at most one plan.
type ChildV1 {
  routine: Routine,
  limit: Limit,
  wish: Request,
  plan: Request? = none,
  is_on_belt: Bool,
} where routine.speeds.all(speed => -limit <= speed <= limit) and wish.meeting < routine.speeds.size

pub ChildV1 is Json

// A child who's waiting beside the belt, and would walk with the grown-up.
pub fn Child.new(beats: RoundLength, limit: Limit) -> Child {
  claim result.routine.beats() == beats

  Child {
    routine: Routine { speeds: List.filled(beats, walking) },
    limit,
    wish: Request { harmony: limit, start: 0, meeting: max(beats * 3 / 4, 1), may_reverse: true },
    is_on_belt: false,
  }
}

fn within(speed: Speed, limit: Limit) -> Speed {
  claim result == speed.clamp(-limit, limit)

  if speed > limit { limit } else if speed < -limit { -limit } else { speed }
}

pub fn Child.set_on_belt(edit self, is_on_belt: Bool) {
  claim self == Child { ..old self, is_on_belt }

  @is_on_belt = is_on_belt
}

// The child with one beat drawn over, which ends the plan that it belonged to.
pub fn Child.drawn(self, beat: Size, speed: Speed) -> Child {
  require beat < @routine.beats()
  claim result == Child { ..self, routine: result.routine, plans: result.plans, is_on_belt: true }
  claim result.plans == @plans.filter(plan => not covers(plan, beat))
  claim result.routine.beats() == @routine.beats()
  claim every at, now in result.routine.speeds {
    now == if at == beat { speed.clamp(-@limit, @limit) } else { @routine.speeds[at] }
  }

  var speeds = copy @routine.speeds
  speeds[beat] = within(speed, @limit)
  kept = @plans.filter(plan => not covers(plan, beat))
  Child { ..self, routine: Routine { speeds }, plans: kept, is_on_belt: true }
}

// This child is `before` with a speed drawn on a beat, and the later plans worked out afresh. A
// beat that's past the end of the round, or has that speed already, ends no plan and changes no
// other.
pub spec fn Child.is_redrawn(
  self,
  before: Child,
  beat: Size,
  speed: Speed,
  belt_steps: BeltSteps,
) -> Bool {
  was = before.routine.speeds.get(beat) else return self == before
  if was == speed.clamp(-before.limit, before.limit) {
    return self == Child { ..before, is_on_belt: true }
  }

  @is_replanned(before.drawn(beat, speed), belt_steps, from: beat)
}

// Too fast a speed becomes the child's top speed.
pub fn Child.set_speed(edit self, beat: Size, speed: Speed, belt_steps: BeltSteps) {
  claim @routine.beats() == old @routine.beats() and @limit == old @limit and @wish == old @wish
  claim @is_redrawn(old self, beat, speed, belt_steps)

  if beat >= @routine.beats() { return }
  @is_on_belt = true
  if @routine.speeds[beat] == within(speed, @limit) { return }
  self = @drawn(beat, speed).replanned(belt_steps, from: beat)
}

// The child with another limit, and any beats that would be too fast slowed down. A limit needn't
// be a named speed, least of all backward, so a beat that's kept in tune slows until it has one.
pub fn Child.slowed(self, limit: Limit) -> Child {
  claim result == Child { ..self, limit, routine: result.routine }
  claim result.routine.beats() == @routine.beats()
  claim every at, now in result.routine.speeds {
    was = @routine.speeds[at]
    if is_kept_in_tune(@plans, at) and was.abs() > limit {
      now == slowed_to_named(within(was, limit))
    } else {
      now == was.clamp(-limit, limit)
    }
  }

  speeds = List.filled_by(@routine.beats(), at => {
    was = @routine.speeds[at]
    now = within(was, limit)
    if now != was and is_kept_in_tune(@plans, at) { slowed_to_named(now) } else { now }
  })

  Child { ..copy self, limit, routine: Routine { speeds } }
}

pub fn Child.set_limit(edit self, limit: Limit, belt_steps: BeltSteps) {
  claim @is_replanned((old self).slowed(limit), belt_steps, from: 0)

  self = @slowed(limit).replanned(belt_steps)
}

// The child with their routine cut short, or filled out with walking.
pub fn Child.resized(self, beats: RoundLength) -> Child {
  claim result == Child { ..self, routine: result.routine, wish: result.wish }
  claim result.routine.beats() == beats
  claim every at, now in result.routine.speeds { now == (@routine.speeds.get(at) else walking) }

  // A wish that was for a plan still is.
  claim every plan in @plans {
    if @wish == in_use(plan, @routine.beats()) and in_use(plan, beats) is some(used) {
      result.wish == used
    }
  }

  var speeds = copy @routine.speeds
  speeds.truncate(beats)
  speeds.grow_by(beats - speeds.size, walking)
  Child { ..copy self, routine: Routine { speeds }, wish: as_wish(@plan_shown() else @wish, beats) }
}

// The plan that the planner's fields are showing, if any.
fn Child.plan_shown(self) -> Request? {
  // The switch has to match too. If it has been flipped since, the fields hold a new wish.
  if not @plans.any(plan => as_wish(plan, @routine.beats()) == @wish) { return none }

  // A short round can make several plans look alike. The fields then stand for the first, whichever
  // of them are kept in tune, so the switch has no say in which it is.
  @plans.first_where(plan => {
    Request { ..as_wish(plan, @routine.beats()), keeps_in_tune: @wish.keeps_in_tune } == @wish
  })
}

pub fn Child.set_round(edit self, beats: RoundLength, belt_steps: BeltSteps) {
  claim @routine.beats() == beats
  claim @is_replanned((old self).resized(beats), belt_steps, from: 0)

  // The harm: the child loses a plan, is put on or off the belt, or has a drawn beat changed.
  claim @plans == old @plans and @is_on_belt == old @is_on_belt
  claim every at, now in @routine.speeds {
    @is_planned(at, from: 0) or now == ((old @routine).speeds.get(at) else walking)
  }

  self = @resized(beats).replanned(belt_steps)
}

pub fn Child.set_wish(edit self, wish: Request) {
  claim self == Child { ..old self, wish: @wish }
  claim if wish.meeting < @routine.beats() { @wish == wish }

  @wish = as_wish(wish, @routine.beats())
}

pub fn Child.proposal(self, belt_steps: BeltSteps) -> Proposal {
  planner.propose(@routine, @wish, @limit, belt_steps)
}

// The beat belongs to a plan that starts on `from` or later.
pub spec fn Child.is_planned(self, beat: Size, from: Size) -> Bool {
  any plan in @plans { plan.start >= from and covers(plan, beat) }
}

// What the planner makes of a plan, from wherever the beats before it leave this child. There's
// none if it refuses, or if the round leaves no beat for the harmony.
spec fn Child.planned(self, plan: Request, belt_steps: BeltSteps) -> Routine? {
  used = in_use(plan, @routine.beats()) else return none
  some(planner.propose(@routine, used, @limit, belt_steps).routine) catch _ { none }
}

pub fn Child.routine_for(self, plan: Request, belt_steps: BeltSteps) -> Routine? {
  claim result == @planned(plan, belt_steps)

  used = try in_use(plan, @routine.beats())
  some(planner.propose(@routine, used, @limit, belt_steps).routine) catch _ { none }
}

// The plan's beats are the planner's, and it fits. If there's no room for it, they're as before.
pub spec fn Child.has_worked_out(
  self,
  plan: Request,
  before: Routine,
  belt_steps: BeltSteps,
) -> Bool {
  proposed = @routine_for(plan, belt_steps)
  (proposed is none or fits(plan, @routine, belt_steps)) and every beat, speed in @routine.speeds {
    not covers(plan, beat) or speed == (proposed else before).speeds.get(beat)
  }
}

// This child is `before` with each plan that starts on `from` or later worked out afresh, and no
// other beat changed.
pub spec fn Child.is_replanned(self, before: Child, belt_steps: BeltSteps, from: Size) -> Bool {
  self == Child { ..before, routine: @routine }
    and @routine.beats() == before.routine.beats()
    and (every beat, speed in @routine.speeds {
      @is_planned(beat, from: from) or speed == before.routine.speeds[beat]
    })
    and every plan in @plans {
      plan.start < from or @has_worked_out(plan, before.routine, belt_steps)
    }
}

// Works out each plan that starts on `from` or later, in order.
pub fn Child.replanned(self, belt_steps: BeltSteps, from: Size = 0) -> Child {
  claim result.is_replanned(self, belt_steps, from: from)

  var child = copy self
  for at, plan in @plans {
    invariant child.routine.beats() == @routine.beats()
    invariant every beat, speed in child.routine.speeds {
      speed == @routine.speeds[beat]
        or any done in 0..at { @plans[done].start >= from and covers(@plans[done], beat) }
    }

    invariant every done in 0..at {
      @plans[done].start < from or child.has_worked_out(@plans[done], @routine, belt_steps)
    }

    if plan.start < from { continue }
    proposed = child.routine_for(plan, belt_steps) else continue
    spec earlier = child
    child.routine = child.routine.spliced(proposed, plan.start, plan.meeting + 1)
    proof is_worked_out_by_splicing(earlier, child, plan, @routine, belt_steps)
    prove every done in 0..at {
      @plans[done].start < from or child.has_worked_out(@plans[done], @routine, belt_steps)
    } by {
      stays_worked_out(earlier, child, @plans[done], @routine, belt_steps)
    }
  }

  child
}

// The beat on which the first plan after the wish starts, or the end of the round if that's sooner.
pub fn Child.start_of_next_plan(self) -> Size {
  claim @wish.meeting < result <= @routine.beats()
  claim every plan in @plans { plan.start <= @wish.meeting or plan.start >= result }
  claim result == @routine.beats() or any plan in @plans { plan.start == result }

  next = @plans.first_where(plan => plan.start > @wish.meeting) else return @routine.beats()
  min(next.start, @routine.beats())
}

// The child with their wish among their plans, and the proposal's beats until their next plan.
pub fn Child.taking_up(self, belt_steps: BeltSteps) -> Child? {
  claim (result is none) == (@routine_for(@wish, belt_steps) is none)
  claim if result is some(given) and @routine_for(@wish, belt_steps) is some(proposed) {
    given == Child { ..self, routine: given.routine, plans: given.plans, is_on_belt: true }
      and given.plans == with_plan(@plans, @wish)
      and given.routine.beats() == @routine.beats()
      and every at, now in given.routine.speeds {
        now == if at < @start_of_next_plan() { proposed.speeds[at] } else { @routine.speeds[at] }
      }
  }

  claim if result is some(given) {
    every at in @wish.meeting..@start_of_next_plan() { given.routine.speeds[at] == walking }
  }

  proposed = try @routine_for(@wish, belt_steps)
  moves = @routine.spliced(proposed, @wish.start, @start_of_next_plan())
  Child { ..self, routine: moves, plans: with_plan(@plans, @wish), is_on_belt: true }
}

// This child has taken up the wish of `before`, and had the later plans worked out afresh. They're
// unchanged if the planner refused.
pub spec fn Child.is_given_wish(self, before: Child, belt_steps: BeltSteps) -> Bool {
  given = before.taking_up(belt_steps) else return self == before
  @is_replanned(given, belt_steps, from: before.wish.meeting) and fits(@wish, @routine, belt_steps)
}

// The child as they'd be if they were given their wish, or as they are if the planner refuses.
pub fn Child.following_wish(self, belt_steps: BeltSteps) -> Child {
  claim result.is_given_wish(self, belt_steps)
  claim result.routine.beats() == @routine.beats() and result.limit == @limit

  given = @taking_up(belt_steps) else return self
  given.replanned(belt_steps, from: @wish.meeting)
}

// The child without a plan, walking on the beats that it had.
pub fn Child.without(self, removed: Request) -> Child {
  claim result == Child { ..self, routine: result.routine, plans: result.plans }
  claim result.plans == @plans.filter(plan => plan != removed)
  claim result.routine.beats() == @routine.beats()
  claim every at, now in result.routine.speeds {
    now == if covers(removed, at) { walking } else { @routine.speeds[at] }
  }

  walk = Routine { speeds: List.filled(@routine.beats(), walking) }
  moves = @routine.spliced(walk, removed.start, removed.meeting + 1)
  Child { ..self, routine: moves, plans: @plans.filter(plan => plan != removed) }
}

// A plan that the child doesn't have is ignored.
pub fn Child.remove_plan(edit self, removed: Request, belt_steps: BeltSteps) {
  claim if (old @plans).has(removed) {
    @is_replanned((old self).without(removed), belt_steps, from: removed.meeting)
  } else {
    self == old self
  }

  if @plans.has(removed) {
    self = @without(removed).replanned(belt_steps, from: removed.meeting)
  }
}

// The planner has a routine for the wish, and giving it would change no beat.
pub fn Child.matches_wish(self, belt_steps: BeltSteps) -> Bool {
  @routine_for(@wish, belt_steps) is not none and @following_wish(belt_steps).routine == @routine
}

// The wish is one of the child's plans, and they have just the routine that it would give them.
pub fn Child.is_following_wish(self, belt_steps: BeltSteps) -> Bool {
  claim result
    == ((any plan in @plans { in_use(plan, @routine.beats()) == @wish })
      and @planned(@wish, belt_steps) is not none
      and @following_wish(belt_steps).routine == @routine)

  // The harm: the child is said to be doing what they aren't.
  claim if result { fits(@wish, @routine, belt_steps) }

  @plans.any(plan => in_use(plan, @routine.beats()) == @wish) and @matches_wish(belt_steps)
}

// The page calls a routine that matches the proposal a plan, however it was made. That's all there
// is to go by in a song that was saved without its plans. Plain walking needs no plan, and it's
// what a plan that's removed leaves behind.
pub fn Child.with_implied_plan(self, belt_steps: BeltSteps) -> Child {
  spec is_implied = @matches_wish(belt_steps)
    and (every plan in @plans { not share_a_beat(plan, @wish) })
    and any beat in @wish.start..@wish.meeting { @routine.speeds[beat] != walking }
  claim result == Child { ..self, plans: result.plans }
  claim result.plans == if is_implied { with_plan(@plans, @wish) } else { @plans }

  if @plans.any(plan => share_a_beat(plan, @wish))
      or @routine.speeds[@wish.start..@wish.meeting].all(speed => speed == walking)
      or not @matches_wish(belt_steps) {
    return self
  }

  Child { ..copy self, plans: with_plan(@plans, @wish) }
}

// Why the child may miss a meeting. Either there was no room for one of their plans, or the round
// ends out of step, and so the next begins somewhere that the plans didn't count on.
pub fn Child.warning(self, belt_steps: BeltSteps) -> Warning? {
  spec all_fit = every plan in @plans { fits(plan, @routine, belt_steps) }
  spec ends_in_step = planner.is_in_step(@routine, @routine.beats(), belt_steps)
  claim (result == :misfit) == not all_fit
  claim (result == :drift) == (all_fit and @plans.size > 0 and not ends_in_step)

  if @plans.any(plan => not fits(plan, @routine, belt_steps)) { return :misfit }
  if @plans.is_empty() or @routine.lead_on(@routine.beats(), belt_steps) == 0 { return none }
  :drift
}

spec fn Child.can_meet_on(self, meeting: Beat, belt_steps: BeltSteps) -> Bool {
  require @wish.meeting < meeting < @routine.beats()

  _ = planner.propose(@routine, Request { ..@wish, meeting }, @limit, belt_steps) catch _ {
    return false
  }

  true
}

// The first beat after the wished-for one on which a meeting would work.
pub fn Child.later_meeting(self, belt_steps: BeltSteps) -> Beat? {
  claim if result is some(later) {
    @wish.meeting < later < @routine.beats() and @can_meet_on(later, belt_steps)
  }

  claim every sooner in @wish.meeting + 1..(result else @routine.beats()) {
    not @can_meet_on(sooner, belt_steps)
  }

  for meeting in @wish.meeting + 1..@routine.beats() {
    _ = planner.propose(@routine, Request { ..@wish, meeting }, @limit, belt_steps) catch _ {
      continue
    }

    return meeting
  }

  none
}
