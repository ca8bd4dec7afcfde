import ../helpers { runs }
import ../planner { Proposal, Refusal, Request }
import ../routine { Routine }
import ../speed { Limit }

const named: List<Int> = [120, 100, 90, 80, 75, 72, 60, 45, 40, 30, 0, -30, -60, -90, -120]
const walk = Routine { speeds: List.filled(24, Speed(60)) }

fn in_tune(harmony: Speed, meeting: Beat, may_reverse: Bool = false, start: Beat = 0) -> Request {
  Request { harmony, start, meeting, may_reverse, keeps_in_tune: true }
}

// What's offered on a belt of eight tiles.
fn offered(asked: Request) -> Routine { planner.propose(walk, asked, 120, 480).routine }

expect runs(offered(in_tune(80, 11))) == "80×7 0×3 100×1 60×13"
expect runs(offered(in_tune(75, 12, may_reverse: true))) == "75×10 0×1 -30×1 60×12"
expect runs(offered(in_tune(72, 11))) == "72×5 45×5 75×1 60×13"

test "a meeting that only an unnamed speed can make is refused" {
  expect runs(offered(Request { ..in_tune(72, 2), keeps_in_tune: false })) == "72×1 48×1 60×22"
  expect offered(in_tune(72, 2)) fails Refusal.too_soon
}

// Follows every place that a child could be in, a beat at a time, to find the longest harmony.
fn longest_by_search(asked: Request, from: Int, limit: Limit, belt_steps: Int) -> Int? {
  usable = named.filter(pace => pace.abs() <= limit and (asked.may_reverse or pace >= 0))
  var can_meet_from = List.filled_by(belt_steps, place => place == asked.meeting * 60 % belt_steps)
  for held in reverse 1..=asked.meeting - asked.start {
    if can_meet_from[(from + asked.harmony * held).floor_mod(belt_steps)] { return held }
    later = can_meet_from
    can_meet_from = List.filled_by(belt_steps, place => {
      usable.any(pace => later[(place + pace).floor_mod(belt_steps)])
    })
  }

  none
}

type Tiles = Int where 8 <= it <= 16
type Meeting = Int where 2 <= it <= 23

test "a way back is in tune, gives up no more than a full search, and is as usual if it can be" (
  first: Speed,
  harmony: Gait,
  meeting: Meeting,
  may_reverse: Bool,
  limit: Limit,
  tiles: Tiles,
) {
  set_time_limit(120s)
  if harmony.speed.abs() > limit { return }
  from = Speed(first.clamp(-limit, limit))
  before = Routine { speeds: List.filled(24, from) }
  asked = in_tune(harmony.speed, meeting, may_reverse: may_reverse, start: 1)
  offer: Proposal? = some(planner.propose(before, asked, limit, 60 * tiles)) catch _ { none }
  expect offer?.harmony_beats == longest_by_search(asked, from, limit, 60 * tiles)

  tuned = offer else return
  expect tuned.routine.speeds[1..].all(pace => named.has(pace) and pace.abs() <= limit)
  expect tuned.routine.lead_on(meeting, 60 * tiles) == 0
  expect may_reverse or tuned.routine.speeds[1 + tuned.harmony_beats..].all(pace => pace >= 0)
  usual = planner.propose(before, Request { ..asked, keeps_in_tune: false }, limit, 60 * tiles)
  if usual.routine.speeds[1..].all(pace => named.has(pace)) { expect tuned == usual }
}
