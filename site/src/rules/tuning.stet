// Finds a way back that has only named speeds, and so is in tune.
import ./planner { Allowed, Beat, BeltSteps }
import ./routine { total }
import ./speed { Gait, Speed }

// One allowed named speed for each of this many beats can add up to the distance.
spec fn adds_up(distance: Int, beats: Int, allowed: Allowed) -> Bool {
  if beats <= 0 { return distance == 0 }
  any gait: Gait {
    allowed.slowest <= gait.speed <= allowed.fastest
      and adds_up(distance - gait.speed, beats - 1, allowed)
  }
}

// Some distance that named speeds can cover in this many beats ends `gap` steps round the loop.
pub spec fn can_cover(gap: Int, beats: Int, allowed: Allowed, belt_steps: BeltSteps) -> Bool {
  any distance in allowed.slowest * beats..=allowed.fastest * beats {
    (distance - gap).floor_mod(belt_steps) == 0 and adds_up(distance, beats, allowed)
  }
}

// The distances that named speeds can cover. There's a row for each number of beats, which begins
// with the distance that the slowest speed would cover.
type Reach { allowed: Allowed, rows: List<List<Bool>> }

fn Reach.new(allowed: Allowed) -> Reach { Reach { allowed, rows: [[true]] } }

fn Reach.has(self, distance: Int, beats: Int) -> Bool {
  @rows[beats].get(distance - @allowed.slowest * beats) == true
}

fn Reach.add_beat(edit self) {
  (beats, named) = (@rows.size, @allowed.named_speeds())
  row = List.filled_by((@allowed.fastest - @allowed.slowest) * beats + 1, at => {
    named.any(speed => @has(@allowed.slowest * beats + at - speed, beats - 1))
  })

  @rows.push(row)
}

// The shortest distance within reach that ends `gap` steps round the loop.
fn Reach.distance_for(self, gap: Int, beats: Beat, belt_steps: BeltSteps) -> Int? {
  var found = List<Int>()
  for distance in @allowed.slowest * beats..=@allowed.fastest * beats {
    if (distance - gap).floor_mod(belt_steps) == 0 and @has(distance, beats) {
      found.push(distance)
    }
  }

  found.min_by(distance => distance.abs())
}

// The longest run at one speed that leaves the rest of the distance within reach. Of several, it's
// the one that's nearest to an even pace.
fn Reach.first_run(self, distance: Int, beats: Beat) -> (Speed, Beat) {
  for run in reverse 1..=beats {
    usable = @allowed.named_speeds().filter(speed => @has(distance - speed * run, beats - run))
    if usable.min_by(speed => (speed * beats - distance).abs()) is some(speed) {
      return (speed, run)
    }
  }

  panic("a distance that's within reach has a first beat")
}

fn Reach.way_back(self, distance: Int, beats: Beat) -> List<Speed> {
  var speeds = List<Speed>()
  while speeds.size < beats {
    (speed, run) = @first_run(distance - total(speeds), beats - speeds.size)
    speeds.grow_by(run, speed)
  }

  speeds
}

// The most beats that the harmony can last, and named speeds for the others.
pub fn longest_hold(
  harmony: Speed,
  beats: Beat,
  owed: Int,
  allowed: Allowed,
  belt_steps: BeltSteps,
) -> (Beat, List<Speed>)? {
  var reach = Reach(allowed)
  for held in reverse 1..=beats {
    if reach.distance_for(owed - harmony * held, beats - held, belt_steps) is some(distance) {
      return (held, reach.way_back(distance, beats - held))
    }

    reach.add_beat()
  }

  none
}
