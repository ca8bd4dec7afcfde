fn with_speeds(speeds: [Speed], limit: Limit = 120) -> Child {
  var child = Child(RoundLength(speeds.size), limit)
  for beat, speed in speeds { child.set_speed(beat, speed, 480) }
  child
}

expect with_speeds([120, -120, 45], limit: 90).routine.speeds == [90, -90, 45]

test "a lower limit slows only the beats that were too fast" {
  var child = with_speeds([120, -90, 72, 0])
  child.set_limit(75, 480)
  expect child.routine.speeds == [75, -75, 72, 0]
}

test "a shorter round brings the wish in with it, and a longer one adds walking" {
  var child = with_speeds([0, 0, 90, 90, 90, 90, 90, 90])
  child.set_wish(Request { harmony: 90, start: 5, meeting: 7, may_reverse: true })
  child.set_round(3, 480)
  expect (child.wish.start, child.wish.meeting) == (1, 2)
  child.set_round(5, 480)
  expect child.routine.speeds == [0, 0, 90, 60, 60]
}

test "a meeting that's too soon has a later one to offer, if the round is long enough" {
  var child = Child(8, 75)
  child.set_wish(Request { harmony: 30, start: 0, meeting: 1, may_reverse: false })
  expect child.proposal(480) fails planner.Refusal.too_soon
  expect child.following_wish(480) == child
  expect child.later_meeting(480) == 3
  child.set_round(3, 480)
  expect child.later_meeting(480) is none
}

test "a saved child who breaks the speed limit isn't read" {
  saved = json.encode(with_speeds([90, 0]))
  expect json.try_decode<Child>(saved) == with_speeds([90, 0])
  expect json.try_decode<Child>(saved.replace(`"limit":120`, `"limit":75`)) is none
}
