import ./scenes { Scene }

const opening = Scene.announcement.song()

test "a change is replayed only if its beat has been reached" {
  var after = opening
  after.change(:theo, :speed(9, 45))
  after.change(:mia, :speed(5, -60))
  expect beat_to_replay(opening, after, 4) is none
  expect beat_to_replay(opening, after, 5) == 5
  expect beat_to_replay(opening, after, 16 + 2) == 5
}

test "a new tune goes straight on, and a belt of another length starts again" {
  var after = opening
  after.tune[0] = :e
  after.rewrite("Some other words")
  expect beat_to_replay(opening, after, 40) is none
  after.rewrite("These words are much too long for a belt of eight")
  expect beat_to_replay(opening, after, 40) == 0
}

test "a change that puts a child on the belt is replayed, and one that takes them off isn't" {
  var after = opening
  after.change(:pip, :speed(2, 0))
  expect beat_to_replay(opening, after, 6) == 2
  expect beat_to_replay(after, opening, 6) is none
}

test "a child who waits beside the belt, or just steps on, takes nobody back" {
  var before = opening
  before.change(:pip, :speed(2, 90))
  before.change(:pip, :on_belt(false))
  var slowed = copy before, joined = copy before
  slowed.change(:pip, :limit(60))
  joined.change(:pip, :on_belt(true))
  expect beat_to_replay(before, slowed, 6) is none
  expect beat_to_replay(before, joined, 6) is none
}

test "a round of another length goes back only if the shorter one has ended" {
  var after = opening
  after.resize(each(13, 24))
  shorter = min(opening.beats, after.beats)
  expect beat_to_replay(opening, after, shorter - 1) is none
  expect beat_to_replay(opening, after, 100) == shorter
}

test "a round that's too short for a meeting goes back to the first beat that's replanned" {
  var after = opening
  after.resize(12)
  expect beat_to_replay(opening, after, 6) is none
  expect beat_to_replay(opening, after, 11) == 7
}
