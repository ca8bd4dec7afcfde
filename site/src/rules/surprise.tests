import ./scenes { Scene }

test "a surprise keeps the phrase, and brings four different harmonies back to Gran" (seed: u64) {
  var piece = Scene.empty.song()
  surprise(edit piece, seed)
  children = Kid.all.map(kid => piece.child(kid))
  expect piece.words == Scene.empty.song().words
  expect Set.of(children.map(child => child.wish.harmony)).size == 4
  for child in children {
    expect child.is_on_belt and child.routine.lead_on(14, 480) == 0
  }
}

test "everyone meets Gran after a surprise, whatever their limit, the belt and the round" {
  (tiles, beats) = (each(8, 12, 16), each(2, 8, 24))
  var piece = Song("la ".repeat(tiles), List.filled(16, Note.g), beats)
  limit = each(60, 75, 120)
  for kid in Kid.all { piece.change(kid, :limit(limit)) }
  surprise(edit piece, each(1, 2))
  meeting = Size(beats * 7 / 8)
  for kid in Kid.all {
    child = piece.child(kid)
    expect child.is_on_belt and child.routine.lead_on(meeting, 60 * tiles) == 0
    expect child.routine.speeds[meeting..].all(pace => pace == 60)
    expect child.plans.map(plan => plan.keeps_in_tune) == [true]
    expect child.routine.speeds.all(speed.is_named)
  }
}

test "a surprise replaces every plan, even those after its meeting or beyond the round" {
  var piece = Song("la", List.filled(16, Note.g), 24)
  for start in 0..24 by 2 {
    wish = Request { harmony: 60, start: Beat(start), meeting: Beat(start + 1), may_reverse: true }
    piece.change(:pip, :wish(wish))
    piece.change(:pip, :follow_wish)
  }

  expect piece.child(:pip).plans.size == 12
  piece.resize(each(8, 24))
  surprise(edit piece, each(1, 2, 3))
  for kid in Kid.all {
    child = piece.child(kid)
    expect child.plans == [child.wish] and child.wish.meeting == piece.beats * 7 / 8
  }
}
