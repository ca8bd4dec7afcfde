import ./scenes { Scene }

test "a surprise keeps the phrase, and brings four different harmonies back to Gran" (seed: u64) {
  var piece = Scene.empty.song()
  surprise(edit piece, seed)
  children = Kid.all.map(kid => piece.child(kid))
  expect piece.words == Scene.empty.song().words
  expect Set.of(children.map(child => child.wish.harmony)).size == 4
  for child in children {
    expect child.is_on_belt and child.routine.lead_on(14, 480) == 0
  }
}
