// Where the walkway goes on from after a song is changed.
//
// Changing a beat that has been played changes where the child would be by now. Rather than have
// them jump there, everyone is taken back to that beat, which also lets the change be heard at
// once.
import ./routine { Routine, each_beat_adds_its_speed }
import ./song { Kid, Song }

// The beat to go back to, if `beat` is being played and can't simply go on.
pub fn beat_to_replay(before: Song, after: Song, beat: Size) -> Size? {
  if before.belt_steps() != after.belt_steps() { return 0 }
  Kid.all
    .filter(kid => after.child(kid).is_on_belt)
    .filter_map(kid => first_difference(before.child(kid).routine, after.child(kid).routine, beat))
    .min()
}

// The first beat, up to `last`, on which two routines have different speeds.
fn first_difference(before: Routine, after: Routine, last: Size) -> Size? {
  claim if result is some(beat) {
    beat <= last and before.steps_by(beat) == after.steps_by(beat)
  }

  claim if result is none {
    before.steps_by(last) == after.steps_by(last) and before.speed_on(last) == after.speed_on(last)
  }

  var beat: Size = 0
  while beat < last and before.speed_on(beat) == after.speed_on(beat) {
    // Routines that have had the same speeds so far have reached the same place.
    invariant beat <= last and before.steps_by(beat) == after.steps_by(beat)

    proof each_beat_adds_its_speed(before, beat, beat + 1)
    proof each_beat_adds_its_speed(after, beat, beat + 1)
    beat += 1
  }

  if before.speed_on(beat) == after.speed_on(beat) { none } else { beat }
}
