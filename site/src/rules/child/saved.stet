// How a child is saved, and how one from an older song is read.
part of child

pub Child is Json {
  version = 2

  fn upgrade(take old: ChildV1) -> Child {
    Child {
      routine: old.routine,
      limit: old.limit,
      wish: old.wish,
      plans: if old.plan is some(plan) { [Request { ..plan, keeps_in_tune: false }] } else { [] },
      is_on_belt: old.is_on_belt,
    }
  }
}

// A child as they were saved when they had at most one plan.
type ChildV1 {
  routine: Routine,
  limit: Limit,
  wish: Request,
  plan: Request? = none,
  is_on_belt: Bool,
} where routine.speeds.all(speed => -limit <= speed <= limit) and wish.meeting < routine.speeds.size

pub ChildV1 is Json
