const there_and_back = Routine { speeds: [120, 120, 0, -60] }

test "steps add up, and the next round goes on from where the last one ended" {
  steps = [0, 1, 2, 3, 4, 5, 8].map(beat => there_and_back.steps_by(Size(beat)))
  expect steps == [0, 120, 240, 240, 180, 300, 360]
}

test "a playhead moves evenly within a beat" {
  expect there_and_back.distance_at(5, 10) == 600
  expect there_and_back.distance_at(25, 10) == 2400
  expect there_and_back.distance_at(35, 10) == 2100
}

test "a lead is measured the short way round the loop" {
  expect there_and_back.lead_on(2, 480) == 120
  expect there_and_back.lead_on(4, 480) == -60
  expect there_and_back.lead_on(20, 480) == 180
  expect Routine { speeds: [120] }.lead_on(8, 480) == 0
}

expect moves_of([]) == []
expect moves_of([90, 90, 0, 90]).map(move => (move.speed, move.beats)) == [(90, 2), (0, 1), (90, 1)]
