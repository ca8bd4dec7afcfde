// A routine, and where it takes someone along the belt.
//
// A routine holds only speeds. Every place, whether it's drawn or heard, is added up from those
// here, so there's no way to write down a jump.
import json { Json }
import ./speed { Speed, steps_per_tile, walking }

pub const max_beats = 24

// The number of beats in a round. A meeting needs one beat before it.
pub type RoundLength = Int where 2 <= it <= max_beats

// A beat of a round, counted from 0.
pub type Beat = Int where 0 <= it < max_beats

// The length of the loop, in steps.
pub type BeltSteps = Int where 1 <= it <= 10_000

// One speed for each beat of a round. When the round ends, the routine starts again from wherever
// it has got to.
pub data Routine { speeds: List<Speed> } where 1 <= speeds.size <= max_beats
pub Routine is Json

// How many equal instants a beat is cut into, such as its samples of sound.
pub type Resolution = Int where 1 <= it <= 100_000

// A run of beats at one speed.
pub data Move { speed: Speed, beats: Int }

// The grown-up's routine, which plays the phrase as it's written.
pub const steady_walk = Routine { speeds: [walking] }

pub fn Routine.beats(self) -> Size { @speeds.size }

// Beats are counted from 0, and go on through later rounds.
pub fn Routine.speed_on(self, beat: Size) -> Speed { @speeds[beat % @beats()] }

// How many steps have been taken along the belt when this beat begins.
pub fn Routine.steps_by(self, beat: Size) -> Int {
  beat / @beats() * total(@speeds) + total(@speeds[..beat % @beats()])
}

// The distance covered by an instant, in steps times `resolution`.
pub fn Routine.distance_at(self, instant: Size, resolution: Resolution) -> Int {
  beat = instant / resolution
  @steps_by(beat) * resolution + @speed_on(beat) * (instant % resolution)
}

// How far ahead of the grown-up this routine is as a beat begins, the short way round the loop.
pub fn Routine.lead_on(self, beat: Size, belt_steps: Int) -> Int {
  require belt_steps > 0

  ahead = (@steps_by(beat) - beat * steps_per_tile).floor_mod(belt_steps)
  if ahead * 2 > belt_steps { ahead - belt_steps } else { ahead }
}

// This routine with another's speeds on the beats from `start` until `end`.
pub fn Routine.spliced(self, other: Routine, start: Size, end: Size) -> Routine {
  require other.beats() == @beats()
  claim result.beats() == @beats()
  claim every at, now in result.speeds {
    now == if start <= at < end { other.speeds[at] } else { @speeds[at] }
  }

  Routine {
    speeds: List.filled_by(@beats(), at => if start <= at < end {
      other.speeds[at]
    } else {
      @speeds[at]
    }),
  }
}

pub fn total(speeds: [Speed]) -> Int { speeds.sum(speed => Int(speed)) }

pub fn repeated(speed: Speed, beats: Size) -> List<Speed> {
  claim result.size == beats and total(result) == speed * beats
  claim every each in result { each == speed }

  List.filled(beats, speed)
}

pub fn moves_of(speeds: [Speed]) -> List<Move> {
  var moves = List<Move>()
  for speed in speeds {
    if moves.last()?.speed == speed {
      moves[moves.size - 1].beats += 1
    } else {
      moves.push(Move { speed, beats: 1 })
    }
  }

  moves
}

// Every round has the routine's speeds, in order.
pub proof fn repeats_each_round(routine: Routine, round: Size, in_round: Size, beat: Size) {
  require in_round < routine.speeds.size and beat == round * routine.speeds.size + in_round
  claim routine.speed_on(beat) == routine.speeds[in_round]
}

pub proof fn each_beat_adds_its_speed(routine: Routine, beat: Size, next: Size) {
  require next == beat + 1
  claim routine.steps_by(0) == 0
  claim routine.steps_by(next) == routine.steps_by(beat) + routine.speed_on(beat)
}

// From each instant to the next, a playhead moves by exactly its speed. That holds from one beat
// to the next and from one round to the next, so it never jumps.
pub proof fn never_jumps(routine: Routine, instant: Size, next: Size, resolution: Resolution) {
  require next == instant + 1
  claim routine.distance_at(next, resolution) - routine.distance_at(instant, resolution)
    == routine.speed_on(instant / resolution)

  // The only case that needs help is the last instant of a beat.
  beat = instant / resolution
  if instant % resolution == resolution - 1 {
    each_beat_adds_its_speed(routine, beat, next / resolution)
  }
}
