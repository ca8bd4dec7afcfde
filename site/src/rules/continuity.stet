// Where the walkway goes on from after a song is changed.
//
// Changing a beat that has been played changes where the child would be by now. Rather than have
// them jump there, everyone is taken back to that beat, which also lets the change be heard at
// once.
import ./routine { Routine, each_beat_adds_its_speed }
import ./song { Kid, Song }

// A child who's on the belt after the change has another speed on this beat.
spec fn has_changed(before: Song, after: Song, beat: Size) -> Bool {
  any kid: Kid {
    after.child(kid).is_on_belt
      and before.child(kid).routine.speed_on(beat) != after.child(kid).routine.speed_on(beat)
  }
}

// The beat to go back to, if `beat` is being played and can't simply go on.
pub fn beat_to_replay(before: Song, after: Song, beat: Size) -> Size? {
  spec is_same_belt = before.belt_steps() == after.belt_steps()
  claim if not is_same_belt { result == 0 }

  // It's the first beat so far that has changed for a child who's now on the belt, if there is one.
  claim if is_same_belt and result is some(replayed) {
    replayed <= beat and has_changed(before, after, replayed)
  }

  claim if is_same_belt {
    every earlier: Size {
      if earlier < (result else beat + 1) { not has_changed(before, after, earlier) }
    }
  }

  // The harm: wherever the walkway goes on from, nobody is somewhere that they hadn't walked to.
  claim every kid: Kid {
    if after.child(kid).is_on_belt {
      after.child(kid).routine.steps_by(result else beat)
        == before.child(kid).routine.steps_by(result else beat)
    }
  }

  if before.belt_steps() != after.belt_steps() { return 0 }
  Kid.all
    .filter(kid => after.child(kid).is_on_belt)
    .filter_map(kid => first_difference(before.child(kid).routine, after.child(kid).routine, beat))
    .min()
}

// The first beat, up to `last`, on which two routines have different speeds.
pub fn first_difference(before: Routine, after: Routine, last: Size) -> Size? {
  claim if result is some(beat) {
    beat <= last and before.speed_on(beat) != after.speed_on(beat)
  }

  claim every beat: Size {
    if beat < (result else last + 1) { before.speed_on(beat) == after.speed_on(beat) }
  }

  claim every beat: Size {
    if beat <= (result else last) { before.steps_by(beat) == after.steps_by(beat) }
  }

  if before == after { return none }
  var beat: Size = 0
  while beat < last and before.speed_on(beat) == after.speed_on(beat) {
    // Routines that have had the same speeds so far have reached the same place.
    invariant beat <= last
    invariant every done: Size {
      if done <= beat { before.steps_by(done) == after.steps_by(done) }
    }

    proof each_beat_adds_its_speed(before, beat, beat + 1)
    proof each_beat_adds_its_speed(after, beat, beat + 1)
    beat += 1
  }

  if before.speed_on(beat) == after.speed_on(beat) { none } else { beat }
}
