// Reads the tape under someone's feet.
//
// Nothing here sets a pitch, a direction or a silence. A playhead reads whatever is at its place,
// and those all come from how that place moves.
import ../rules/routine { Routine, never_jumps }
import ../rules/speed { steps_per_tile }
import ../voice/recording { Tape }

// How much of its output a playhead still has a sample later, if the tape under it stays the same.
const memory = 0.994

// Where a routine has someone on the loop of tape, in sixtieths of a sample. A walk covers 60 of
// those an instant.
pub spec fn place_on(tape: Tape, routine: Routine, instant: Size) -> Int {
  routine.distance_at(instant, tape.beat_samples).floor_mod(60 * tape.samples.size)
}

// What's on the tape at that place: a blend of the samples on either side of it.
pub spec fn sound_under(tape: Tape, routine: Routine, instant: Size) -> F64 {
  place = place_on(tape, routine, instant)
  (at, share) = (place / 60, F64(place % 60) / 60.0)
  F64(tape.samples[at]) * (1.0 - share) + F64(tape.samples[(at + 1) % tape.samples.size]) * share
}

// The place that's read starts at the top of the tape, and from each instant to the next it moves
// round the loop by exactly the routine's speed, whatever the beat or the round.
pub proof fn moves_by_its_speed(tape: Tape, routine: Routine, instant: Size, next: Size) {
  require next == instant + 1
  claim place_on(tape, routine, 0) == 0
  claim place_on(tape, routine, next)
    == (place_on(tape, routine, instant) + routine.speed_on(instant / tape.beat_samples)).floor_mod(
      60 * tape.samples.size
    )

  never_jumps(routine, instant, next, tape.beat_samples)
}

// Like a real tape head, this answers only to change, so one that stands still is silent.
pub type Playhead { pub readonly last_read: F64 = 0.0, output: F64 = 0.0 }

pub fn Playhead.new() -> Playhead { Playhead {} }

pub fn Playhead.play(edit self, tape: Tape, routine: Routine, instant: Size) -> F64 {
  claim identical(@last_read, sound_under(tape, routine, instant))
  claim identical(result, settled(@last_read - old @last_read + memory * old @output))

  read = read_under(tape, routine, instant)
  @output = settled(read - @last_read + memory * @output)
  @last_read = read
  @output
}

// Sets the playhead down at a new place, without a click.
pub fn Playhead.cue(edit self, tape: Tape, routine: Routine, instant: Size) {
  claim identical(@last_read, sound_under(tape, routine, instant))

  @last_read = read_under(tape, routine, instant)
}

// A walk reads one sample an instant, and other speeds mostly land between two.
fn read_under(tape: Tape, routine: Routine, instant: Size) -> F64 {
  claim identical(result, sound_under(tape, routine, instant))

  distance = routine.distance_at(instant, tape.beat_samples)
  at = distance.floor_div(steps_per_tile).floor_mod(tape.samples.size)
  share = F64(distance.floor_mod(steps_per_tile)) / F64(steps_per_tile)
  F64(tape.samples[at]) * (1.0 - share) + F64(tape.samples[(at + 1) % tape.samples.size]) * share
}

// Lets a fading sound reach zero, since arithmetic on tiny numbers is very slow.
pub fn settled(sample: F64) -> F64 {
  if sample.abs() < 1e-9 { 0.0 } else { sample }
}
