// Works out a routine that sings a harmony and then brings a child back in step with the grown-up.
//
// A harmony is a speed, so holding one carries a child ahead or leaves them behind. The planner
// holds it for as long as it can, and spends the beats that are left on the way back. The belt is
// a loop, so gaining or losing a whole lap is one way back.
import json { Json }
import ./routine { Routine, max_beats, total }
import ./speed { Gait, Limit, Speed, is_named, steps_per_tile, walking }
import ./tuning

// A beat of a round, counted from 0.
pub type Beat = Int where 0 <= it < max_beats

// The length of the loop, in steps.
pub type BeltSteps = Int where 1 <= it <= 10_000

// The harmony begins on the beat `start`, and the child is in step as the beat `meeting` begins.
pub data Request {
  harmony: Speed,
  start: Beat,
  meeting: Beat,
  may_reverse: Bool,
  // The way back may have only named speeds.
  keeps_in_tune: Bool = false,
} where start < meeting

pub Request is Json

pub data Proposal { routine: Routine, harmony_beats: Int }

pub type Refusal = too_fast | too_soon

// The speeds that a child may use on the way back.
pub data Allowed { slowest: Speed, fastest: Speed } where slowest <= 0 <= fastest

pub fn Allowed.named_speeds(self) -> List<Speed> {
  claim every speed in result { is_named(speed) and @slowest <= speed <= @fastest }
  claim every gait: Gait {
    not (@slowest <= gait.speed <= @fastest) or result.has(gait.speed)
  }

  Gait.all.map(gait => gait.speed).filter(it => @slowest <= it <= @fastest)
}

// Both are at the same place on the belt, though one may have been round more often.
pub spec fn is_in_step(routine: Routine, beat: Size, belt_steps: BeltSteps) -> Bool {
  (routine.steps_by(beat) - beat * steps_per_tile).floor_mod(belt_steps) == 0
}

// The child is in step as this beat of the first round begins, and walks until the round ends.
// meeting.stet proves that they then meet on it in every round.
pub spec fn meets_on(routine: Routine, meeting: Beat, belt_steps: BeltSteps) -> Bool {
  meeting < routine.beats()
    and is_in_step(routine, meeting, belt_steps)
    and every beat in meeting..routine.beats() { routine.speeds[beat] == walking }
}

// Some distance that these speeds can cover in this many beats ends `gap` steps round the loop.
spec fn can_cover(gap: Int, beats: Int, allowed: Allowed, belt_steps: BeltSteps) -> Bool {
  any distance in allowed.slowest * beats..=allowed.fastest * beats {
    (distance - gap).floor_mod(belt_steps) == 0
  }
}

fn Request.allowed(self, limit: Limit) -> Allowed {
  claim result.fastest == limit and result.slowest == if @may_reverse { -limit } else { 0 }

  Allowed { slowest: if @may_reverse { -limit } else { 0 }, fastest: limit }
}

pub fn propose(
  routine: Routine,
  request: Request,
  limit: Limit,
  belt_steps: BeltSteps,
) -> Proposal {
  require request.meeting < routine.beats()
  proved require every speed in routine.speeds { -limit <= speed <= limit }

  claim (fails :too_fast) == (request.harmony.abs() > limit)
  claim if succeeds { result.routine.beats() == routine.beats() }
  claim if succeeds {
    every speed in result.routine.speeds { -limit <= speed <= limit }
  }

  claim if succeeds { meets_on(result.routine, request.meeting, belt_steps) }
  claim if succeeds { 1 <= result.harmony_beats <= request.meeting - request.start }
  claim if succeeds {
    every beat, speed in result.routine.speeds {
      if beat < request.start {
        speed == routine.speeds[beat]
      } else if beat < request.start + result.harmony_beats {
        speed == request.harmony
      } else if beat < request.meeting {
        request.may_reverse or speed >= 0
      } else {
        speed == walking
      }
    }
  }

  // The harmony couldn't be held any longer, and a refusal means that not one beat of it fits.
  spec gap = request.meeting * steps_per_tile - routine.steps_by(request.start)
  claim if request.harmony.abs() <= limit and not request.keeps_in_tune {
    every held in (if succeeds { result.harmony_beats } else { 0 }) + 1
        ..=request.meeting - request.start {
      not can_cover(
        gap - request.harmony * held,
        request.meeting - request.start - held,
        request.allowed(limit),
        belt_steps,
      )
    }
  }

  // A way back that's kept in tune has only named speeds, and no longer hold leaves one that has.
  claim if succeeds and request.keeps_in_tune {
    every beat in request.start + result.harmony_beats..request.meeting {
      is_named(result.routine.speeds[beat])
    }
  }

  claim if request.harmony.abs() <= limit and request.keeps_in_tune {
    every held in (if succeeds { result.harmony_beats } else { 0 }) + 1
        ..=request.meeting - request.start {
      not tuning.can_cover(
        gap - request.harmony * held,
        request.meeting - request.start - held,
        request.allowed(limit),
        belt_steps,
      )
    }
  }

  if request.harmony.abs() > limit { fail Refusal.too_fast }

  kept = routine.speeds[..request.start]
  beats = request.meeting - request.start
  owed = request.meeting * steps_per_tile - total(kept)
  (held, back) = there_and_back(request, beats, owed, request.allowed(limit), belt_steps)
    else fail Refusal.too_soon

  var speeds = List<Speed>()
  speeds.extend(kept)
  speeds.append(repeated(request.harmony, held))
  speeds.append(back)
  speeds.append(repeated(walking, routine.beats() - request.meeting))
  Proposal { routine: Routine { speeds }, harmony_beats: held }
}

// How long the harmony lasts, and the speeds of the way back. One that's in tune anyway is the same
// whether or not that was asked for.
fn there_and_back(
  request: Request,
  beats: Beat,
  owed: Int,
  allowed: Allowed,
  belt_steps: BeltSteps,
) -> (Beat, List<Speed>)? {
  (held, distance) = try longest_hold(request.harmony, beats, owed, allowed, belt_steps)
  back = way_back(distance, beats - held, allowed)
  if not request.keeps_in_tune or back.all(is_named) { return (held, back) }
  tuning.longest_hold(request.harmony, beats, owed, allowed, belt_steps)
}

// The most beats that the harmony can last, and the distance that the other beats have to cover.
fn longest_hold(
  harmony: Speed,
  beats: Beat,
  owed: Int,
  allowed: Allowed,
  belt_steps: BeltSteps,
) -> (Beat, Int)? {
  claim if result is some((held, distance)) {
    1 <= held <= beats
      and allowed.slowest * (beats - held) <= distance <= allowed.fastest * (beats - held)
      and (harmony * held + distance - owed).floor_mod(belt_steps) == 0
  }

  claim every longer in (if result is some((held, _)) { held + 1 } else { 1 })..=beats {
    not can_cover(owed - harmony * longer, beats - longer, allowed, belt_steps)
  }

  for held in reverse 1..=beats {
    if distance_for(owed - harmony * held, beats - held, allowed, belt_steps) is some(distance) {
      return (held, distance)
    }
  }

  none
}

// A distance within reach that ends `gap` steps round the loop. It's the shortest one forward if
// that will do, and otherwise the shortest one backward.
fn distance_for(gap: Int, beats: Beat, allowed: Allowed, belt_steps: BeltSteps) -> Int? {
  claim (result is not none) == can_cover(gap, beats, allowed, belt_steps)
  claim if result is some(distance) {
    allowed.slowest * beats <= distance <= allowed.fastest * beats
      and (distance - gap).floor_mod(belt_steps) == 0
  }

  forward = gap.floor_mod(belt_steps)
  backward = forward - belt_steps
  prove (forward - gap).floor_mod(belt_steps) == 0 and (backward - gap).floor_mod(belt_steps) == 0
  if forward <= allowed.fastest * beats { return forward }
  if backward >= allowed.slowest * beats { return backward }
  none
}

// Speeds that cover exactly this distance. Named ones are in tune, so they're tried first.
fn way_back(distance: Int, beats: Beat, allowed: Allowed) -> List<Speed> {
  proved require allowed.slowest * beats <= distance <= allowed.fastest * beats
  claim result.size == beats and total(result) == distance
  claim every speed in result { allowed.slowest <= speed <= allowed.fastest }

  if beats == 0 { return [] }
  if closest_gaits(distance, beats, allowed) is some(blend) { return blend.speeds(beats) }
  slower = distance.floor_div(beats)
  faster = min(slower + 1, allowed.fastest)
  Blend { first: faster, first_beats: distance.floor_mod(beats), second: slower }.speeds(beats)
}

// One speed for some beats, and then another for the rest.
data Blend { first: Speed, first_beats: Beat, second: Speed }

fn Blend.distance(self, beats: Beat) -> Int {
  @first * @first_beats + @second * (beats - @first_beats)
}

fn Blend.speeds(self, beats: Beat) -> List<Speed> {
  proved require @first_beats <= beats
  claim result.size == beats and total(result) == @distance(beats)
  claim every speed in result { speed == @first or speed == @second }

  repeated(@first, @first_beats) + repeated(@second, beats - @first_beats)
}

// Of the blends of two named speeds that cover the distance, the one that changes speed least.
fn closest_gaits(distance: Int, beats: Beat, allowed: Allowed) -> Blend? {
  claim if result is some(blend) {
    blend.first_beats <= beats
      and blend.distance(beats) == distance
      and allowed.slowest <= blend.first <= allowed.fastest
      and allowed.slowest <= blend.second <= allowed.fastest
  }

  named = allowed.named_speeds()
  var blends = List<Blend>()
  for first in named {
    for second in named {
      for first_beats in 0..=beats {
        blend = Blend { first, first_beats, second }
        if blend.distance(beats) == distance { blends.push(blend) }
      }
    }
  }

  blends.min_by(blend => (Int(blend.first) - blend.second).abs())
}

fn repeated(speed: Speed, beats: Size) -> List<Speed> {
  claim result.size == beats and total(result) == speed * beats
  claim every each in result { each == speed }

  List.filled(beats, speed)
}

// An offer whose way back is in tune anyway is just the same when that's asked for.
pub proof fn leaves_what_is_in_tune(
  routine: Routine,
  request: Request,
  limit: Limit,
  belt_steps: BeltSteps,
) {
  require request.meeting < routine.beats() and not request.keeps_in_tune
  require every speed in routine.speeds { -limit <= speed <= limit }

  spec usual = some(propose(routine, request, limit, belt_steps)) catch _ { none }
  spec tuned = some(
    propose(routine, Request { ..request, keeps_in_tune: true }, limit, belt_steps)
  ) catch _ {
    none
  }

  claim if usual is some(offer)
      and every beat in request.start + offer.harmony_beats..request.meeting {
        is_named(offer.routine.speeds[beat])
      } {
    tuned == usual
  }
}
