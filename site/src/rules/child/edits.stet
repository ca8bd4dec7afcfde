// Changes to a child's beats, limit and round, and removing a plan. Each comes as a pair: a
// function such as `drawn` makes the bare change, and one such as `set_speed` does that and then
// replans.
part of child

fn within(speed: Speed, limit: Limit) -> Speed {
  claim result == speed.clamp(-limit, limit)

  if speed > limit { limit } else if speed < -limit { -limit } else { speed }
}

pub fn Child.set_on_belt(edit self, is_on_belt: Bool) {
  claim self == Child { ..old self, is_on_belt }

  @is_on_belt = is_on_belt
}

// The child with one beat drawn over, which ends the plan that it belonged to.
pub fn Child.drawn(self, beat: Size, speed: Speed) -> Child {
  require beat < @routine.beats()
  claim result == Child { ..self, routine: result.routine, plans: result.plans, is_on_belt: true }
  claim result.plans == @plans.filter(plan => not covers(plan, beat))
  claim result.routine.beats() == @routine.beats()
  claim every at, now in result.routine.speeds {
    now == if at == beat { speed.clamp(-@limit, @limit) } else { @routine.speeds[at] }
  }

  var speeds = copy @routine.speeds
  speeds[beat] = within(speed, @limit)
  kept = @plans.filter(plan => not covers(plan, beat))
  Child { ..self, routine: Routine { speeds }, plans: kept, is_on_belt: true }
}

// This child is `before` with a speed drawn on a beat, and the later plans worked out afresh. A
// beat that's past the end of the round, or has that speed already, ends no plan and changes no
// other.
pub spec fn Child.is_redrawn(
  self,
  before: Child,
  beat: Size,
  speed: Speed,
  belt_steps: BeltSteps,
) -> Bool {
  was = before.routine.speeds.get(beat) else return self == before
  if was == speed.clamp(-before.limit, before.limit) {
    return self == Child { ..before, is_on_belt: true }
  }

  @is_replanned(before.drawn(beat, speed), belt_steps, from: beat)
}

// Too fast a speed becomes the child's top speed.
pub fn Child.set_speed(edit self, beat: Size, speed: Speed, belt_steps: BeltSteps) {
  claim @routine.beats() == old @routine.beats() and @limit == old @limit and @wish == old @wish
  claim @is_redrawn(old self, beat, speed, belt_steps)

  if beat >= @routine.beats() { return }
  @is_on_belt = true
  if @routine.speeds[beat] == within(speed, @limit) { return }
  self = @drawn(beat, speed).replanned(belt_steps, from: beat)
}

// The child with another limit, and any beats that would be too fast slowed down. A limit needn't
// be a named speed, least of all backward, so a beat that's kept in tune slows until it has one.
pub fn Child.slowed(self, limit: Limit) -> Child {
  claim result == Child { ..self, limit, routine: result.routine }
  claim result.routine.beats() == @routine.beats()
  claim every at, now in result.routine.speeds {
    was = @routine.speeds[at]
    if is_kept_in_tune(@plans, at) and was.abs() > limit {
      now == slowed_to_named(within(was, limit))
    } else {
      now == was.clamp(-limit, limit)
    }
  }

  speeds = List.filled_by(@routine.beats(), at => {
    was = @routine.speeds[at]
    now = within(was, limit)
    if now != was and is_kept_in_tune(@plans, at) { slowed_to_named(now) } else { now }
  })

  Child { ..copy self, limit, routine: Routine { speeds } }
}

pub fn Child.set_limit(edit self, limit: Limit, belt_steps: BeltSteps) {
  claim @is_replanned((old self).slowed(limit), belt_steps, from: 0)

  self = @slowed(limit).replanned(belt_steps)
}

// The child with their routine cut short, or filled out with walking.
pub fn Child.resized(self, beats: RoundLength) -> Child {
  claim result == Child { ..self, routine: result.routine, wish: result.wish }
  claim result.routine.beats() == beats
  claim every at, now in result.routine.speeds { now == (@routine.speeds.get(at) else walking) }

  // A wish that was for a plan still is.
  claim every plan in @plans {
    if @wish == in_use(plan, @routine.beats()) and in_use(plan, beats) is some(used) {
      result.wish == used
    }
  }

  var speeds = copy @routine.speeds
  speeds.truncate(beats)
  speeds.grow_by(beats - speeds.size, walking)
  Child { ..copy self, routine: Routine { speeds }, wish: as_wish(@plan_shown() else @wish, beats) }
}

// The plan that the planner's fields are showing, if any.
fn Child.plan_shown(self) -> Request? {
  // The switch has to match too. If it has been flipped since, the fields hold a new wish.
  if not @plans.any(plan => as_wish(plan, @routine.beats()) == @wish) { return none }

  // A short round can make several plans look alike. The fields then stand for the first, whichever
  // of them are kept in tune, so the switch has no say in which it is.
  @plans.first_where(plan => {
    Request { ..as_wish(plan, @routine.beats()), keeps_in_tune: @wish.keeps_in_tune } == @wish
  })
}

pub fn Child.set_round(edit self, beats: RoundLength, belt_steps: BeltSteps) {
  claim @routine.beats() == beats
  claim @is_replanned((old self).resized(beats), belt_steps, from: 0)

  // The harm: the child loses a plan, is put on or off the belt, or has a drawn beat changed.
  claim @plans == old @plans and @is_on_belt == old @is_on_belt
  claim every at, now in @routine.speeds {
    @is_planned(at, from: 0) or now == ((old @routine).speeds.get(at) else walking)
  }

  self = @resized(beats).replanned(belt_steps)
}

// The child without a plan, walking on the beats that it had.
pub fn Child.without(self, removed: Request) -> Child {
  claim result == Child { ..self, routine: result.routine, plans: result.plans }
  claim result.plans == @plans.filter(plan => plan != removed)
  claim result.routine.beats() == @routine.beats()
  claim every at, now in result.routine.speeds {
    now == if covers(removed, at) { walking } else { @routine.speeds[at] }
  }

  walk = Routine { speeds: List.filled(@routine.beats(), walking) }
  moves = @routine.spliced(walk, removed.start, removed.meeting + 1)
  Child { ..self, routine: moves, plans: @plans.filter(plan => plan != removed) }
}

// A plan that the child doesn't have is ignored.
pub fn Child.remove_plan(edit self, removed: Request, belt_steps: BeltSteps) {
  claim if (old @plans).has(removed) {
    @is_replanned((old self).without(removed), belt_steps, from: removed.meeting)
  } else {
    self == old self
  }

  if @plans.has(removed) {
    self = @without(removed).replanned(belt_steps, from: removed.meeting)
  }
}
