// The planner's second search, for a way back that has only named speeds, and so is in tune. Those
// can't add up to every distance, so it builds a table of the ones that they can.
import ../routine { Beat, BeltSteps, total }
import ../speed { Gait, Speed, is_named }
import ./allowed { Allowed }

// One allowed named speed for each of this many beats can add up to the distance.
spec fn adds_up(distance: Int, beats: Int, allowed: Allowed) -> Bool {
  decreases max(beats, 0)
  claim if result and beats >= 0 {
    allowed.slowest * beats <= distance <= allowed.fastest * beats
  }

  if beats <= 0 { return distance == 0 }
  any gait: Gait {
    allowed.slowest <= gait.speed <= allowed.fastest
      and adds_up(distance - gait.speed, beats - 1, allowed)
  }
}

// Some distance that named speeds can cover in this many beats ends `gap` steps round the loop.
pub spec fn can_cover(gap: Int, beats: Int, allowed: Allowed, belt_steps: BeltSteps) -> Bool {
  any distance in allowed.slowest * beats..=allowed.fastest * beats {
    (distance - gap).floor_mod(belt_steps) == 0 and adds_up(distance, beats, allowed)
  }
}

// Every list of allowed named speeds is counted, so `can_cover` misses no way back.
pub proof fn misses_no_way_back(
  speeds: [Speed],
  gap: Int,
  allowed: Allowed,
  belt_steps: BeltSteps,
) {
  require every speed in speeds {
    is_named(speed) and allowed.slowest <= speed <= allowed.fastest
  }

  claim adds_up(total(speeds), speeds.size, allowed)
  claim if (total(speeds) - gap).floor_mod(belt_steps) == 0 {
    can_cover(gap, speeds.size, allowed, belt_steps)
  }

  if speeds.size > 0 { misses_no_way_back(speeds[1..], gap, allowed, belt_steps) }
}

// The distances that named speeds can cover. There's a row for each number of beats, which begins
// with the distance that the slowest speed would cover.
type Reach { allowed: Allowed, rows: List<List<Bool>> }
  claim @rows.size > 0
  claim every beats, row in @rows {
    row.size == (@allowed.fastest - @allowed.slowest) * beats + 1 and every at, is_reached in row {
      is_reached == adds_up(@allowed.slowest * beats + at, beats, @allowed)
    }
  }

fn Reach.new(allowed: Allowed) -> Reach { Reach { allowed, rows: [[true]] } }

fn Reach.has(self, distance: Int, beats: Int) -> Bool {
  require 0 <= beats < @rows.size
  claim result == adds_up(distance, beats, @allowed)

  @rows[beats].get(distance - @allowed.slowest * beats) == true
}

fn Reach.add_beat(edit self) {
  claim @rows.size == old @rows.size + 1 and @allowed == old @allowed

  (beats, named) = (@rows.size, @allowed.named_speeds())
  row = List.filled_by((@allowed.fastest - @allowed.slowest) * beats + 1, at => {
    named.any(speed => @has(@allowed.slowest * beats + at - speed, beats - 1))
  })

  @rows.push(row)
}

// The shortest distance within reach, forward or backward, that ends `gap` steps round the loop.
fn Reach.shortest_distance(self, gap: Int, beats: Beat, belt_steps: BeltSteps) -> Int? {
  require beats < @rows.size
  claim (result is not none) == can_cover(gap, beats, @allowed, belt_steps)
  claim if result is some(distance) {
    (distance - gap).floor_mod(belt_steps) == 0 and adds_up(distance, beats, @allowed)
  }

  var found = List<Int>()
  for distance in @allowed.slowest * beats..=@allowed.fastest * beats {
    if (distance - gap).floor_mod(belt_steps) == 0 and @has(distance, beats) {
      found.push(distance)
    }
  }

  found.min_by(distance => distance.abs())
}

// The longest run at one speed that leaves the rest of the distance within reach. Of several, it's
// the one that's nearest to an even pace.
fn Reach.first_run(self, distance: Int, beats: Beat) -> (Speed, Beat) {
  proved require 0 < beats < @rows.size and adds_up(distance, beats, @allowed)
  claim 1 <= result.1 <= beats and @allowed.named_speeds().has(result.0)
  claim adds_up(distance - result.0 * result.1, beats - result.1, @allowed)

  for run in reverse 1..=beats {
    usable = @allowed.named_speeds().filter(speed => @has(distance - speed * run, beats - run))
    if usable.min_by(speed => (speed * beats - distance).abs()) is some(speed) {
      return (speed, run)
    }
  }

  panic("a distance that's within reach has a first beat")
}

fn Reach.way_back(self, distance: Int, beats: Beat) -> List<Speed> {
  proved require beats < @rows.size and adds_up(distance, beats, @allowed)
  claim result.size == beats and total(result) == distance
  claim every speed in result {
    is_named(speed) and @allowed.slowest <= speed <= @allowed.fastest
  }

  var speeds = List<Speed>()
  while speeds.size < beats {
    // What's left of the distance is always within reach, so no run has to be taken back.
    invariant speeds.size <= beats
      and adds_up(distance - total(speeds), beats - speeds.size, @allowed)

    (speed, run) = @first_run(distance - total(speeds), beats - speeds.size)
    speeds.grow_by(run, speed)
  }

  speeds
}

// The most beats that the harmony can last, and named speeds for the others.
pub fn longest_hold(
  harmony: Speed,
  beats: Beat,
  owed: Int,
  allowed: Allowed,
  belt_steps: BeltSteps,
) -> (Beat, List<Speed>)? {
  claim if result is some((held, back)) {
    1 <= held <= beats
      and back.size == beats - held
      and (harmony * held + total(back) - owed).floor_mod(belt_steps) == 0
      and every speed in back {
        is_named(speed) and allowed.slowest <= speed <= allowed.fastest
      }
  }

  claim every longer in (if result is some((held, _)) { held + 1 } else { 1 })..=beats {
    not can_cover(owed - harmony * longer, beats - longer, allowed, belt_steps)
  }

  var reach = Reach(allowed)
  for held in reverse 1..=beats {
    if reach.shortest_distance(owed - harmony * held, beats - held, belt_steps) is some(distance) {
      return (held, reach.way_back(distance, beats - held))
    }

    reach.add_beat()
  }

  none
}
