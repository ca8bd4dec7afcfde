// The planner's first search, for a way back at any allowed speeds. It prefers named ones, but
// gives up no beat of the harmony to get them. Any distance between the slowest and the fastest can
// be covered, so this takes only arithmetic.
import ../routine { Beat, BeltSteps, repeated, total }
import ../speed { Speed }
import ./allowed { Allowed }

// Some distance that these speeds can cover in this many beats ends `gap` steps round the loop.
pub spec fn can_cover(gap: Int, beats: Int, allowed: Allowed, belt_steps: BeltSteps) -> Bool {
  any distance in allowed.slowest * beats..=allowed.fastest * beats {
    (distance - gap).floor_mod(belt_steps) == 0
  }
}

// The most beats that the harmony can last, and speeds for the others.
pub fn longest_hold(
  harmony: Speed,
  beats: Beat,
  owed: Int,
  allowed: Allowed,
  belt_steps: BeltSteps,
) -> (Beat, List<Speed>)? {
  claim if result is some((held, back)) {
    1 <= held <= beats
      and back.size == beats - held
      and allowed.slowest * (beats - held) <= total(back) <= allowed.fastest * (beats - held)
      and (harmony * held + total(back) - owed).floor_mod(belt_steps) == 0
      and every speed in back { allowed.slowest <= speed <= allowed.fastest }
  }

  claim every longer in (if result is some((held, _)) { held + 1 } else { 1 })..=beats {
    not can_cover(owed - harmony * longer, beats - longer, allowed, belt_steps)
  }

  for held in reverse 1..=beats {
    gap = owed - harmony * held
    if distance_forward_first(gap, beats - held, allowed, belt_steps) is some(distance) {
      return (held, way_back(distance, beats - held, allowed))
    }
  }

  none
}

// A distance within reach that ends `gap` steps round the loop. It's the shortest one forward if
// that will do, and otherwise the shortest one backward.
fn distance_forward_first(gap: Int, beats: Beat, allowed: Allowed, belt_steps: BeltSteps) -> Int? {
  claim (result is not none) == can_cover(gap, beats, allowed, belt_steps)
  claim if result is some(distance) {
    allowed.slowest * beats <= distance <= allowed.fastest * beats
      and (distance - gap).floor_mod(belt_steps) == 0
  }

  forward = gap.floor_mod(belt_steps)
  backward = forward - belt_steps
  prove (forward - gap).floor_mod(belt_steps) == 0 and (backward - gap).floor_mod(belt_steps) == 0
  if forward <= allowed.fastest * beats { return forward }
  if backward >= allowed.slowest * beats { return backward }
  none
}

// Speeds that cover exactly this distance. Named ones are in tune, so they're tried first.
fn way_back(distance: Int, beats: Beat, allowed: Allowed) -> List<Speed> {
  proved require allowed.slowest * beats <= distance <= allowed.fastest * beats
  claim result.size == beats and total(result) == distance
  claim every speed in result { allowed.slowest <= speed <= allowed.fastest }

  if beats == 0 { return [] }
  if closest_gaits(distance, beats, allowed) is some(blend) { return blend.speeds(beats) }
  slower = distance.floor_div(beats)
  faster = min(slower + 1, allowed.fastest)
  Blend { first: faster, first_beats: distance.floor_mod(beats), second: slower }.speeds(beats)
}

// One speed for some beats, and then another for the rest.
data Blend { first: Speed, first_beats: Beat, second: Speed }

fn Blend.distance(self, beats: Beat) -> Int {
  @first * @first_beats + @second * (beats - @first_beats)
}

fn Blend.speeds(self, beats: Beat) -> List<Speed> {
  proved require @first_beats <= beats
  claim result.size == beats and total(result) == @distance(beats)
  claim every speed in result { speed == @first or speed == @second }

  repeated(@first, @first_beats) + repeated(@second, beats - @first_beats)
}

// Of the blends of two named speeds that cover the distance, the one that changes speed least.
fn closest_gaits(distance: Int, beats: Beat, allowed: Allowed) -> Blend? {
  claim if result is some(blend) {
    blend.first_beats <= beats
      and blend.distance(beats) == distance
      and allowed.slowest <= blend.first <= allowed.fastest
      and allowed.slowest <= blend.second <= allowed.fastest
  }

  named = allowed.named_speeds()
  var blends = List<Blend>()
  for first in named {
    for second in named {
      for first_beats in 0..=beats {
        blend = Blend { first, first_beats, second }
        if blend.distance(beats) == distance { blends.push(blend) }
      }
    }
  }

  blends.min_by(blend => (Int(blend.first) - blend.second).abs())
}
