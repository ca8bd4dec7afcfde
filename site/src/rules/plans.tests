import json
import ./helpers { runs_of }
import ./scenes { Scene }
import ./song { Song }

const fifth = Request { harmony: 90, start: 0, meeting: 6, may_reverse: false }
const octave = Request { harmony: 30, start: 8, meeting: 14, may_reverse: false }

fn give(edit piece: Song, plan: Request) {
  piece.change(:mia, :wish(plan))
  piece.change(:mia, :follow_wish)
}

fn with_both() -> Song {
  var piece = Scene.empty.song()
  for plan in [fifth, octave] { give(edit piece, plan) }
  piece
}

fn waiting(piece: Song) -> List<Request> {
  mia = piece.child(:mia)
  mia.plans.filter(plan => not fits(plan, mia.routine, piece.belt_steps()))
}

test "two plans make the same routine, whichever is given first" {
  var piece = Scene.empty.song()
  for plan in each([fifth, octave], [octave, fifth]) { give(edit piece, plan) }
  expect runs_of(piece, :mia) == "90×4 0×2 60×2 30×4 120×2 60×2"
  expect piece.child(:mia).plans == [fifth, octave]
}

test "a plan that waits doesn't hold up a later one" {
  var piece = with_both()
  piece.change(:mia, :limit(80))
  expect runs_of(piece, :mia) == "80×4 0×2 60×2 30×1 74×5 60×2" and waiting(piece) == [fifth]
  piece.change(:mia, :limit(120))
  expect piece == with_both()
}

test "a short round brings the last meeting forward, and a plan that's beyond it waits" {
  var piece = with_both()
  piece.resize(12)
  expect runs_of(piece, :mia) == "90×4 0×2 60×2 30×2 120×1 60×1" and waiting(piece) == []
  piece.resize(8)
  expect runs_of(piece, :mia) == "90×4 0×2 60×2" and waiting(piece) == [octave]
  piece.resize(16)
  expect piece.child(:mia) == with_both().child(:mia)
}

test "drawing ends only the plan that's drawn over, from its start through its meeting" {
  var piece = with_both()
  (beat, left) = each((0, octave), (6, octave), (8, fifth), (14, fifth))
  piece.change(:mia, :speed(Size(beat), -60))
  expect piece.child(:mia).plans == [left] and waiting(piece) == []
}

test "drawing the speed that a beat already has ends no plan" {
  var piece = with_both()
  piece.change(:mia, :speed(0, 90))
  expect piece == with_both()
}

test "a plan that's given leaves the beats after the next plan, and those of one that waits" {
  var piece = with_both()
  piece.change(:mia, :speed(7, 0))
  piece.change(:mia, :speed(15, 0))
  piece.change(:mia, :limit(60))

  // The second plan fits by losing a lap, which it can't once the first has her in step.
  expect runs_of(piece, :mia) == "60×4 0×2 60×1 0×1 30×2 0×4 60×1 0×1"
  give(edit piece, Request { harmony: 60, start: 0, meeting: 2, may_reverse: false })
  expect runs_of(piece, :mia) == "60×8 30×2 0×4 60×1 0×1" and waiting(piece) == [octave]
}

test "removing a plan turns its beats to walking, and the later ones are worked out afresh" {
  var piece = with_both()
  piece.change(:mia, :limit(80))
  piece.change(:mia, :remove_plan(fifth))
  expect runs_of(piece, :mia) == "60×8 30×2 75×4 60×2" and piece.child(:mia).plans == [octave]
}

test "a plan that's removed stays away, even if its beats were all walking" {
  var piece = Scene.empty.song()
  piece.change(:mia, :speed(0, 120))
  piece.change(:mia, :speed(1, 0))
  unison = Request { harmony: 60, start: 4, meeting: 8, may_reverse: false }
  give(edit piece, unison)
  expect piece.child(:mia).plans == [unison]
  piece.change(:mia, :remove_plan(unison))
  piece.change(:mia, :limit(90))
  expect piece.child(:mia).plans == [] and runs_of(piece, :mia) == "90×1 0×1 60×14"
}

test "a saved child whose plans share a beat isn't read" {
  saved = json.encode(with_both())
  expect json.try_decode<Song>(saved) == with_both()
  expect json.try_decode<Song>(saved.replace(`"meeting":6`, `"meeting":8`)) is none
}

fn in_tune(plan: Request) -> Request { Request { ..plan, keeps_in_tune: true } }

test "a plan that's kept in tune still is when it's worked out afresh" {
  var piece = with_both()
  give(edit piece, in_tune(octave))
  expect runs_of(piece, :mia) == runs_of(with_both(), :mia)
  piece.change(:mia, :limit(80))
  expect runs_of(piece, :mia) == "80×4 0×2 60×2 30×1 75×2 80×2 60×3" and waiting(piece) == [fifth]
}

test "a plan that's kept in tune is slowed to named speeds while it waits" {
  var piece = Scene.empty.song()
  sprint = Request { harmony: 120, start: 0, meeting: 4, may_reverse: true }
  for plan in [in_tune(sprint), Request { ..sprint, start: 8, meeting: 12 }] {
    give(edit piece, plan)
  }

  expect runs_of(piece, :mia) == "120×3 -120×1 60×4 120×3 -120×1 60×4"
  piece.change(:mia, :limit(100))
  expect runs_of(piece, :mia) == "100×3 -90×1 60×4 100×3 -100×1 60×4" and waiting(piece).size == 2
  piece.change(:mia, :limit(79))
  expect runs_of(piece, :mia) == "75×3 -60×1 60×4 79×3 -79×1 60×4"
  piece.change(:mia, :limit(120))
  expect runs_of(piece, :mia) == "120×3 -120×1 60×4 120×3 -120×1 60×4"
}

test "when a short round grows, the fields go back to the first of two plans that looked alike" {
  var piece = Scene.empty.song()
  (early, late) = (Request { ..octave, meeting: 10 }, Request { ..octave, start: 12 })
  (first, second) = each((early, late), (in_tune(early), late), (early, in_tune(late)))
  for plan in [first, second] { give(edit piece, plan) }
  piece.resize(8)
  piece.resize(16)
  expect piece.child(:mia).wish == first and piece.child(:mia).plans == [first, second]
}

test "a new round leaves alone a switch that was flipped and not given" {
  var piece = with_both()
  piece.change(:mia, :wish(in_tune(octave)))
  piece.resize(20)
  expect piece.child(:mia).wish == in_tune(octave) and piece.child(:mia).plans == [fifth, octave]
}

test "a saved plan that's said to be in tune, and isn't, isn't read" {
  var piece = Scene.empty.song()
  give(edit piece, in_tune(fifth))
  saved = json.encode(piece)
  expect json.try_decode<Song>(saved) == piece
  expect json.try_decode<Song>(saved.replace("90,0,0,60", "90,7,-7,60")) is none
}
