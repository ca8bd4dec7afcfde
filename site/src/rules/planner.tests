import ./helpers { runs }
import ./speed { Gait }

const walk = Routine { speeds: List.filled(16, walking) }

fn request(harmony: Speed, meeting: Beat, may_reverse: Bool = true, start: Beat = 0) -> Request {
  Request { harmony, start, meeting, may_reverse }
}

test "a child who sings a fifth gets ahead, and rides until the grown-up arrives" {
  proposal = propose(walk, request(90, 12, may_reverse: false), 120, 960)
  expect runs(proposal.routine) == "90×8 0×4 60×4"
  expect proposal.harmony_beats == 8
}

test "running backward lets the harmony last longer" {
  expect runs(propose(walk, request(90, 12), 120, 960).routine) == "90×10 -90×2 60×4"
}

test "a child who sings low falls behind, and runs to catch up" {
  expect runs(propose(walk, request(30, 12), 120, 960).routine) == "30×8 120×4 60×4"
  forward = request(30, 12, may_reverse: false)
  expect runs(propose(walk, forward, 90, 960).routine) == "30×6 90×6 60×4"
}

test "a child who is far behind can meet the grown-up by going the other way round" {
  expect runs(propose(walk, request(30, 12), 90, 960).routine) == "30×7 -90×5 60×4"
}

test "gaining a whole lap needs no way back" {
  expect runs(propose(walk, request(120, 8), 120, 480).routine) == "120×8 60×8"
}

test "the beats before the start are kept, and what they lost is made up" {
  late = Routine { speeds: [0, 0, 45, 45, 45, 45, 45, 45] }
  proposal = propose(late, request(90, 6, start: 2), 120, 960)
  expect runs(proposal.routine) == "0×2 90×4 60×2"
}

test "speeds with no name are used when no named ones add up" {
  proposal = propose(walk, request(72, 6, may_reverse: false, start: 2), 120, 960)
  expect runs(proposal.routine) == "60×2 72×3 24×1 60×10"
}

test "what can't be done is refused, with the reason" {
  expect propose(walk, request(120, 12), 100, 960) fails Refusal.too_fast
  expect propose(walk, request(90, 1), 120, 960) fails Refusal.too_soon
  expect propose(walk, request(30, 4), 60, 960) fails Refusal.too_soon
}

// Follows every place that a child could be in, a beat at a time, to find the longest harmony.
fn longest_by_search(asked: Request, limit: Limit, belt_steps: Int) -> Int? {
  slowest = if asked.may_reverse { -limit } else { 0 }
  var can_meet_from = List.filled(belt_steps, false)
  can_meet_from[asked.meeting * 60 % belt_steps] = true
  for held in reverse 1..=asked.meeting {
    if can_meet_from[(asked.harmony * held).floor_mod(belt_steps)] { return held }
    later = can_meet_from
    can_meet_from = List.filled_by(belt_steps, place => {
      List
        .filled_by(limit - slowest + 1, i => slowest + i)
        .any(speed => later[(place + speed).floor_mod(belt_steps)])
    })
  }

  none
}

test "the harmony is as long as a full search can make it" {
  (harmony, meeting) = (each(Gait.all).speed, each(1, 3, 7))
  (limit, may_reverse) = (each(60, 120), each(false, true))
  if harmony.abs() > limit { return }
  asked = request(harmony, meeting, may_reverse: may_reverse)
  held: Int? = some(propose(walk, asked, limit, 480).harmony_beats) catch _ { none }
  expect held == longest_by_search(asked, limit, 480)
}

// Sums up the offers for every named harmony and meeting, after a first beat that's out of step.
fn fingerprint(limit: Limit, belt_steps: BeltSteps) -> u64 {
  late = Routine { speeds: List.filled(24, Speed(45)) }
  var hash: u64 = 0
  for gait in Gait.all {
    for meeting in 2..24 {
      for may_reverse in [false, true] {
        asked = request(gait.speed, Beat(meeting), may_reverse: may_reverse, start: 1)
        offer = propose(late, asked, limit, belt_steps) catch _ { continue }
        for pace in offer.routine.speeds { hash = hash *% 1_000_003 +% u64(Int(pace) + 120) }
      }
    }
  }

  hash
}

// These were taken from the release before a plan could be kept in tune.
test "an offer that isn't kept in tune is what it always was" {
  expect fingerprint(120, 480) == 12989378190937660232
  expect fingerprint(80, 720) == 9019773407936879888
  expect fingerprint(60, 960) == 5064551294218353096
}
