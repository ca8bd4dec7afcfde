// Works out a routine that sings a harmony and then brings a child back in step with the grown-up.
//
// A harmony is a speed, so holding one carries a child ahead or leaves them behind. The planner
// holds it for as long as it can, and spends the beats that are left on the way back. The belt is
// a loop, so gaining or losing a whole lap is one way back.
//
// There are two searches for that. way_back/any_speed.stet always runs first. way_back/in_tune.stet
// runs after it, and only if the way back has to be in tune and the one that was found isn't.
import json { Json }
import ./routine { Beat, BeltSteps, Routine, repeated, total }
import ./speed { Limit, Speed, is_named, steps_per_tile, walking }
import ./way_back/allowed { Allowed }
import ./way_back/any_speed
import ./way_back/in_tune

// The harmony begins on the beat `start`, and the child is in step as the beat `meeting` begins.
pub data Request {
  harmony: Speed,
  start: Beat,
  meeting: Beat,
  may_reverse: Bool,
  // The way back may have only named speeds.
  keeps_in_tune: Bool = false,
} where start < meeting

pub Request is Json

pub data Proposal { routine: Routine, harmony_beats: Int }

pub type Refusal = too_fast | too_soon

// Both are at the same place on the belt, though one may have been round more often.
pub spec fn is_in_step(routine: Routine, beat: Size, belt_steps: BeltSteps) -> Bool {
  (routine.steps_by(beat) - beat * steps_per_tile).floor_mod(belt_steps) == 0
}

// The child is in step as this beat of the first round begins, and walks until the round ends.
// meeting.stet proves that they then meet on it in every round.
pub spec fn meets_on(routine: Routine, meeting: Beat, belt_steps: BeltSteps) -> Bool {
  meeting < routine.beats()
    and is_in_step(routine, meeting, belt_steps)
    and every beat in meeting..routine.beats() { routine.speeds[beat] == walking }
}

fn Request.allowed(self, limit: Limit) -> Allowed {
  claim result.fastest == limit and result.slowest == if @may_reverse { -limit } else { 0 }

  Allowed { slowest: if @may_reverse { -limit } else { 0 }, fastest: limit }
}

pub fn propose(
  routine: Routine,
  request: Request,
  limit: Limit,
  belt_steps: BeltSteps,
) -> Proposal {
  require request.meeting < routine.beats()
  proved require every speed in routine.speeds { -limit <= speed <= limit }

  claim (fails :too_fast) == (request.harmony.abs() > limit)
  claim if succeeds { result.routine.beats() == routine.beats() }
  claim if succeeds {
    every speed in result.routine.speeds { -limit <= speed <= limit }
  }

  claim if succeeds { meets_on(result.routine, request.meeting, belt_steps) }
  claim if succeeds { 1 <= result.harmony_beats <= request.meeting - request.start }
  claim if succeeds {
    every beat, speed in result.routine.speeds {
      if beat < request.start {
        speed == routine.speeds[beat]
      } else if beat < request.start + result.harmony_beats {
        speed == request.harmony
      } else if beat < request.meeting {
        request.may_reverse or speed >= 0
      } else {
        speed == walking
      }
    }
  }

  // The harmony couldn't be held any longer, and a refusal means that not one beat of it fits.
  spec gap = request.meeting * steps_per_tile - routine.steps_by(request.start)
  claim if request.harmony.abs() <= limit and not request.keeps_in_tune {
    every held in (if succeeds { result.harmony_beats } else { 0 }) + 1
        ..=request.meeting - request.start {
      not any_speed.can_cover(
        gap - request.harmony * held,
        request.meeting - request.start - held,
        request.allowed(limit),
        belt_steps,
      )
    }
  }

  // A way back that's kept in tune has only named speeds, and no longer hold leaves one that has.
  claim if succeeds and request.keeps_in_tune {
    every beat in request.start + result.harmony_beats..request.meeting {
      is_named(result.routine.speeds[beat])
    }
  }

  claim if request.harmony.abs() <= limit and request.keeps_in_tune {
    every held in (if succeeds { result.harmony_beats } else { 0 }) + 1
        ..=request.meeting - request.start {
      not in_tune.can_cover(
        gap - request.harmony * held,
        request.meeting - request.start - held,
        request.allowed(limit),
        belt_steps,
      )
    }
  }

  if request.harmony.abs() > limit { fail Refusal.too_fast }

  kept = routine.speeds[..request.start]
  beats = request.meeting - request.start
  owed = request.meeting * steps_per_tile - total(kept)
  (held, back) = there_and_back(request, beats, owed, request.allowed(limit), belt_steps)
    else fail Refusal.too_soon

  var speeds = List<Speed>()
  speeds.extend(kept)
  speeds.append(repeated(request.harmony, held))
  speeds.append(back)
  speeds.append(repeated(walking, routine.beats() - request.meeting))
  Proposal { routine: Routine { speeds }, harmony_beats: held }
}

// How long the harmony lasts, and the speeds of the way back. One that's in tune anyway is the same
// whether or not that was asked for.
fn there_and_back(
  request: Request,
  beats: Beat,
  owed: Int,
  allowed: Allowed,
  belt_steps: BeltSteps,
) -> (Beat, List<Speed>)? {
  // If no speeds at all will do, named ones won't.
  (held, back) = try any_speed.longest_hold(request.harmony, beats, owed, allowed, belt_steps)
  if not request.keeps_in_tune or back.all(is_named) { return (held, back) }
  in_tune.longest_hold(request.harmony, beats, owed, allowed, belt_steps)
}

// An offer whose way back is in tune anyway is just the same when that's asked for.
pub proof fn leaves_what_is_in_tune(
  routine: Routine,
  request: Request,
  limit: Limit,
  belt_steps: BeltSteps,
) {
  require request.meeting < routine.beats() and not request.keeps_in_tune
  require every speed in routine.speeds { -limit <= speed <= limit }

  spec usual = some(propose(routine, request, limit, belt_steps)) catch _ { none }
  spec tuned = some(
    propose(routine, Request { ..request, keeps_in_tune: true }, limit, belt_steps)
  ) catch _ {
    none
  }

  claim if usual is some(offer)
      and every beat in request.start + offer.harmony_beats..request.meeting {
        is_named(offer.routine.speeds[beat])
      } {
    tuned == usual
  }
}
