import json
import ./helpers { runs_of }

test "the first scene has walking, riding and running backward" {
  first = Scene.announcement.song()
  expect runs_of(first, :mia) == "90×8 0×4 60×4"
  expect runs_of(first, :theo) == "30×8 0×4 60×4"
  expect runs_of(first, :juno) == "0×4 120×7 -120×1 60×4"
}

test "in the planned scenes, every child on the belt meets Gran" {
  planned = each(Scene.announcement, Scene.chord, Scene.round).song()
  for kid in Kid.all {
    child = planned.child(kid)
    expect child.routine.lead_on(child.wish.meeting, planned.belt_steps()) == 0
  }
}

test "there and back again, three children leave Gran and meet her twice, at named speeds" {
  kid = each(Kid.mia, Kid.theo, Kid.juno)
  child = Scene.there_and_back.song().child(kid)
  expect child.is_on_belt and child.plans.size == 2 and child.warning(480) is none
  expect child.routine.speeds.all(pace => Gait.all.any(gait => gait.speed == pace))
  expect [4, 6, 12, 14].map(beat => child.routine.lead_on(Size(beat), 480) == 0)
    == [false, true, false, true]
}

test "every scene fits the belt, and can be saved and read back" {
  scene = each(Scene.all).song()
  expect not phrase.Phrase.of(scene.words).is_cut_short
  expect json.try_decode<Song>(json.encode(scene)) == scene
}
