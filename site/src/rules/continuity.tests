import ./scenes { Scene }

const opening = Scene.announcement.song()

test "a change is replayed only if its beat has been reached" {
  var after = opening
  after.change(:theo, :speed(9, 45))
  after.change(:mia, :speed(5, -60))
  expect beat_to_replay(opening, after, 4) is none
  expect beat_to_replay(opening, after, 5) == 5
  expect beat_to_replay(opening, after, 16 + 2) == 5
}

test "a new tune goes straight on, and a belt of another length starts again" {
  var after = opening
  after.tune[0] = :e
  after.rewrite("Some other words")
  expect beat_to_replay(opening, after, 40) is none
  after.rewrite("These words are much too long for a belt of eight")
  expect beat_to_replay(opening, after, 40) == 0
}
