// A child, whose routine is always within their speed limit.
import json { Json }
import ./planner { Beat, BeltSteps, Proposal, Request }
import ./routine { Routine, max_beats }
import ./speed { Limit, Speed, walking }

// The number of beats in a round. A meeting needs one beat before it.
pub type RoundLength = Int where 2 <= it <= max_beats

pub type Child {
  pub readonly routine: Routine,
  pub readonly limit: Limit,
  // What was last asked of the planner, which the routine may or may not follow.
  pub readonly wish: Request,
  // The wish that was taken up, until a beat is drawn over. It may go past the end of the round.
  pub readonly plan: Request? = none,
  pub readonly is_on_belt: Bool,
}
  claim every speed in @routine.speeds { -@limit <= speed <= @limit }
  claim @wish.meeting < @routine.speeds.size

pub Child is Json

// A child who's waiting beside the belt, and would walk with the grown-up.
pub fn Child.new(beats: RoundLength, limit: Limit) -> Child {
  claim result.routine.beats() == beats

  Child {
    routine: Routine { speeds: List.filled(beats, walking) },
    limit,
    wish: Request { harmony: limit, start: 0, meeting: max(beats * 3 / 4, 1), may_reverse: true },
    is_on_belt: false,
  }
}

fn within(speed: Speed, limit: Limit) -> Speed {
  claim result == speed.clamp(-limit, limit)

  if speed > limit { limit } else if speed < -limit { -limit } else { speed }
}

pub fn Child.set_on_belt(edit self, is_on_belt: Bool) {
  claim self == Child { ..old self, is_on_belt }

  @is_on_belt = is_on_belt
}

// Drawing over a beat ends a plan.
pub spec fn Child.keeps_plan_with_routine(self, before: Child) -> Bool {
  @plan == if @routine == before.routine { before.plan } else { none }
}

// Too fast a speed becomes the child's top speed. A beat past the end of the round is ignored.
pub fn Child.set_speed(edit self, beat: Size, speed: Speed) {
  claim @routine.beats() == old @routine.beats() and @limit == old @limit and @wish == old @wish
  claim every at, now in @routine.speeds {
    now == if at == beat { speed.clamp(-@limit, @limit) } else { (old @routine).speeds[at] }
  }

  claim @keeps_plan_with_routine(old self)

  if beat >= @routine.beats() { return }
  if @routine.speeds[beat] != within(speed, @limit) { @plan = none }
  @routine.speeds[beat] = within(speed, @limit)
  @is_on_belt = true
}

// The child with another limit, and any beats that would be too fast slowed down.
pub fn Child.slowed(self, limit: Limit) -> Child {
  claim result == Child { ..self, limit, routine: result.routine }
  claim result.routine.beats() == @routine.beats()
  claim every at, now in result.routine.speeds { now == @routine.speeds[at].clamp(-limit, limit) }

  Child { ..self, limit, routine: Routine { speeds: @routine.speeds.map(it => within(it, limit)) } }
}

pub fn Child.set_limit(edit self, limit: Limit, belt_steps: BeltSteps) {
  claim @is_refitted((old self).with_implied_plan(belt_steps).slowed(limit), belt_steps)

  self = @with_implied_plan(belt_steps).slowed(limit).refitted(belt_steps)
}

// The child with their routine cut short, or filled out with walking.
pub fn Child.resized(self, beats: RoundLength) -> Child {
  claim result == Child { ..self, routine: result.routine, wish: result.wish }
  claim result.routine.beats() == beats
  claim every at, now in result.routine.speeds { now == (@routine.speeds.get(at) else walking) }

  // A wish that was for the plan still is.
  claim if @wish == @plan_in_use() and result.plan_in_use() is some(plan) { result.wish == plan }

  var speeds = copy @routine.speeds
  speeds.truncate(beats)
  speeds.grow_by(beats - speeds.size, walking)
  asked = if @plan is some(plan) and @wish == fitted(plan, @routine.beats()) { plan } else { @wish }
  Child { ..self, routine: Routine { speeds }, wish: fitted(asked, beats) }
}

pub fn Child.set_round(edit self, beats: RoundLength, belt_steps: BeltSteps) {
  claim @routine.beats() == beats
  claim @is_refitted((old self).with_implied_plan(belt_steps).resized(beats), belt_steps)

  // The harm: the child loses their plan, is put on or off the belt, or has a drawn beat changed.
  claim @plan == (old self).with_implied_plan(belt_steps).plan and @is_on_belt == old @is_on_belt
  claim every at, now in @routine.speeds {
    at >= (@plan?.start else beats) or now == ((old @routine).speeds.get(at) else walking)
  }

  self = @with_implied_plan(belt_steps).resized(beats).refitted(belt_steps)
}

pub fn Child.set_wish(edit self, wish: Request) {
  claim self == Child { ..old self, wish: @wish }
  claim if wish.meeting < @routine.beats() { @wish == wish }

  @wish = fitted(wish, @routine.beats())
}

fn fitted(wish: Request, beats: RoundLength) -> Request {
  meeting = min(wish.meeting, beats - 1)
  Request { ..wish, meeting, start: min(wish.start, meeting - 1) }
}

pub fn Child.proposal(self, belt_steps: BeltSteps) -> Proposal {
  planner.propose(@routine, @wish, @limit, belt_steps)
}

// What the planner would propose for this child's own routine, wish and limit, unless it refuses.
pub spec fn Child.planned(self, belt_steps: BeltSteps) -> Routine? {
  some(planner.propose(@routine, @wish, @limit, belt_steps).routine) catch _ { none }
}

// This child has taken up the planner's proposal for `before`, or is unchanged if there was none.
pub spec fn Child.is_replanned(self, before: Child, belt_steps: BeltSteps) -> Bool {
  plan = before.planned(belt_steps) else return self == before
  @routine == plan
    and @is_on_belt
    and @limit == before.limit
    and @wish == before.wish
    and @plan == before.wish
    and planner.meets_on(@routine, @wish.meeting, belt_steps)
}

// The routine is the one that the planner would propose.
pub fn Child.is_following_wish(self, belt_steps: BeltSteps) -> Bool {
  claim result == (@planned(belt_steps) == @routine)

  proposal = @proposal(belt_steps) catch _ { return false }
  proposal.routine == @routine
}

// Takes up the proposed routine, or fails as the planner does.
pub fn Child.follow_wish(edit self, belt_steps: BeltSteps) {
  claim @routine.beats() == old @routine.beats() and @limit == old @limit
  claim if succeeds { planner.meets_on(@routine, @wish.meeting, belt_steps) }
  claim @is_replanned(old self, belt_steps)

  @routine = @proposal(belt_steps).routine
  @plan = @wish
  @is_on_belt = true
}

// The page calls a routine that matches the proposal a plan, however it was made. That's all there
// is to go by in a song that was saved without its plans. Plain walking needs no plan.
pub fn Child.with_implied_plan(self, belt_steps: BeltSteps) -> Child {
  spec is_implied = @plan is none
    and @planned(belt_steps) == @routine
    and any speed in @routine.speeds { speed != walking }
  claim result == Child { ..self, plan: if is_implied { some(@wish) } else { @plan } }

  if @plan is not none or @routine.speeds.all(speed => speed == walking) { return self }
  if @is_following_wish(belt_steps) { Child { ..copy self, plan: @wish } } else { self }
}

// The plan with its meeting no later than the last beat, if that leaves a beat for the harmony.
pub fn Child.plan_in_use(self) -> Request? {
  spec last = @routine.beats() - 1
  claim (result is not none) == (@plan is some(asked) and asked.start < last)
  claim if result is some(in_use) and @plan is some(asked) {
    in_use.meeting == min(asked.meeting, last)
      and in_use.start == asked.start
      and in_use.harmony == asked.harmony
      and in_use.may_reverse == asked.may_reverse
  }

  plan = try @plan
  if plan.start < @routine.beats() - 1 { fitted(plan, @routine.beats()) } else { none }
}

// This child has the routine that the plan of `before` calls for, and so meets Gran. If there's no
// plan, or no room for it, the routine is as it was.
pub spec fn Child.is_refitted(self, before: Child, belt_steps: BeltSteps) -> Bool {
  plan = before.plan_in_use() else return self == before
  proposal = planner.propose(before.routine, plan, before.limit, belt_steps) catch _ {
    return self == before
  }

  self == Child { ..before, routine: proposal.routine }
    and @carries_out(plan, belt_steps)
    and not @is_plan_waiting(belt_steps)
}

fn Child.refitted(self, belt_steps: BeltSteps) -> Child {
  claim result.is_refitted(self, belt_steps)

  plan = @plan_in_use() else return self
  proposal = planner.propose(@routine, plan, @limit, belt_steps) catch _ { return self }
  Child { ..self, routine: proposal.routine }
}

// Works the child's plan out again for a belt of another length.
pub fn Child.change_belt(edit self, old_steps: BeltSteps, new_steps: BeltSteps) {
  claim @is_refitted((old self).with_implied_plan(old_steps), new_steps)

  self = @with_implied_plan(old_steps).refitted(new_steps)
}

// The child has a plan that their routine doesn't carry out, since there was no room for it.
pub fn Child.is_plan_waiting(self, belt_steps: BeltSteps) -> Bool {
  spec is_carried_out = @plan_in_use() is some(in_use) and @carries_out(in_use, belt_steps)
  claim result == (@plan is not none and not is_carried_out)

  plan = @plan_in_use() else return @plan is not none
  @routine.speeds[plan.start] != plan.harmony
    or @routine.lead_on(plan.meeting, belt_steps) != 0
    or @routine.speeds[plan.meeting..].any(speed => speed != walking)
}

// The child takes up the plan's harmony at its start, and is with Gran from its meeting.
pub spec fn Child.carries_out(self, plan: Request, belt_steps: BeltSteps) -> Bool {
  planner.meets_on(@routine, plan.meeting, belt_steps)
    and @routine.speeds[plan.start] == plan.harmony
}

spec fn Child.can_meet_on(self, meeting: Beat, belt_steps: BeltSteps) -> Bool {
  require @wish.meeting < meeting < @routine.beats()

  _ = planner.propose(@routine, Request { ..@wish, meeting }, @limit, belt_steps) catch _ {
    return false
  }

  true
}

// The first beat after the wished-for one on which a meeting would work.
pub fn Child.later_meeting(self, belt_steps: BeltSteps) -> Beat? {
  claim if result is some(later) {
    @wish.meeting < later < @routine.beats() and @can_meet_on(later, belt_steps)
  }

  claim every sooner in @wish.meeting + 1..(result else @routine.beats()) {
    not @can_meet_on(sooner, belt_steps)
  }

  for meeting in @wish.meeting + 1..@routine.beats() {
    _ = planner.propose(@routine, Request { ..@wish, meeting }, @limit, belt_steps) catch _ {
      continue
    }

    return meeting
  }

  none
}
