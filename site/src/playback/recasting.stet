// Where the sound goes on from when its parts are changed.
//
// The sound runs ahead of the picture, so it may have begun a beat that the page takes to be still
// to come. If that beat has changed, it's played again, as it would be had the page known.
import ../rules/continuity { first_difference }
import ../voice/recording { BeatSamples }
import ./player { Part }

// The sound is still at its instant, or is back at the start of a beat that has changed. Either
// way, everyone who goes on being heard is at a place that their old routine took them to.
pub spec fn goes_on_from(
  before: [Part],
  instant: Int,
  after: [Part],
  next: Size,
  length: BeatSamples,
) -> Bool {
  is_replay = next < instant and next % length == 0 and changes_beat(before, after, next / length)
  (next == instant or is_replay) and every i in 0..min(before.size, after.size) {
    if before[i].is_heard and after[i].is_heard {
      after[i].routine.distance_at(next, length) == before[i].routine.distance_at(next, length)
    }
  }
}

// Someone who goes on being heard has another speed on this beat.
spec fn changes_beat(before: [Part], after: [Part], beat: Size) -> Bool {
  any i in 0..min(before.size, after.size) {
    before[i].is_heard
      and after[i].is_heard
      and before[i].routine.speed_on(beat) != after[i].routine.speed_on(beat)
  }
}

// If both are heard, they go the same way up to the changed beat, or else through the present one.
spec fn agree_until(before: Part, after: Part, changed: Size?, now: Size) -> Bool {
  if not (before.is_heard and after.is_heard) { return true }
  (changed is not none or before.routine.speed_on(now) == after.routine.speed_on(now))
    and every beat: Size {
      if beat <= (changed else now) {
        before.routine.steps_by(beat) == after.routine.steps_by(beat)
      }
    }
}

// The first beat, up to the one being played, that has changed for someone who goes on being heard.
pub fn first_changed_beat(before: [Part], after: [Part], now: Size) -> Size? {
  claim if result is some(beat) { beat <= now and changes_beat(before, after, beat) }
  claim every i in 0..min(before.size, after.size) { agree_until(before[i], after[i], result, now) }

  var first: Size? = none
  for i in 0..min(before.size, after.size) {
    // A later part can only make the beat earlier, which is still safe for those before it.
    invariant every done in 0..i { agree_until(before[done], after[done], first, now) }

    if not (before[i].is_heard and after[i].is_heard) { continue }
    if first_difference(before[i].routine, after[i].routine, first else now) is some(beat) {
      first = beat
    }
  }

  first
}
