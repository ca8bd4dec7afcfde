import ./scenes { Scene }

// Walks beside Gran a beat at a time, and lists the beats that begin with the two together.
fn beats_in_step(moves: Routine, tiles: Int, rounds: Int) -> List<Int> {
  var together = List<Int>(), lead = 0, beat = 0
  for _ in 0..rounds {
    for pace in moves.speeds {
      if lead % (tiles * 60) == 0 and pace == 60 { together.push(beat) }
      lead += Int(pace) - 60
      beat += 1
    }
  }

  together
}

test "a plan meets Gran in every round, and still does on a belt of another length" {
  (first, second) = (each(8, 12, 16), each(8, 12, 16))
  var piece = Song("la ".repeat(first), List.filled(16, Note.g), 16)
  piece.change(:theo, :wish(Request { harmony: 120, start: 0, meeting: 14, may_reverse: true }))
  piece.change(:theo, :follow_wish)
  expect beats_in_step(piece.child(:theo).routine, first, 3) == [14, 15, 30, 31, 46, 47]
  piece.rewrite("la ".repeat(second))
  expect beats_in_step(piece.child(:theo).routine, second, 3) == [14, 15, 30, 31, 46, 47]
}

test "a plan that needs a lap is kept as it was if the belt grows too long for it" {
  var piece = Song("la ".repeat(8), List.filled(16, Note.g), 8)
  piece.change(:mia, :limit(60))
  piece.change(:mia, :wish(Request { harmony: -60, start: 0, meeting: 4, may_reverse: true }))
  piece.change(:mia, :follow_wish)
  expect piece.child(:mia).routine.speeds == [-60, -60, -60, -60, 60, 60, 60, 60]
  before = piece.child(:mia)
  piece.rewrite("la ".repeat(16))
  expect piece.child(:mia) == before and not before.is_following_wish(piece.belt_steps())
}

test "a child who's off the belt isn't put on it by a new phrase" {
  var piece = Scene.announcement.song()
  piece.change(:theo, :on_belt(false))
  before = piece.child(:theo)
  piece.rewrite("la ".repeat(16))
  expect piece.child(:theo) == before
}
