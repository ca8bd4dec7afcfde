// Reads the tape under someone's feet.
//
// Nothing here sets a pitch, a direction or a silence. A playhead reads whatever is at its place,
// and those all come from how that place moves.
import ../rules/routine { Routine }
import ../rules/speed { steps_per_tile }
import ../voice/recording { Tape }

// How much of its output a playhead still has a sample later, if the tape under it stays the same.
const memory = 0.994

// Like a real tape head, this answers only to change, so one that stands still is silent.
pub type Playhead { last_read: F64 = 0.0, output: F64 = 0.0 }

pub fn Playhead.new() -> Playhead { Playhead {} }

pub fn Playhead.play(edit self, tape: Tape, routine: Routine, instant: Size) -> F64 {
  read = read_under(tape, routine, instant)
  @output = settled(read - @last_read + memory * @output)
  @last_read = read
  @output
}

// Sets the playhead down at a new place, without a click.
pub fn Playhead.cue(edit self, tape: Tape, routine: Routine, instant: Size) {
  @last_read = read_under(tape, routine, instant)
}

// A walk reads one sample an instant, and other speeds mostly land between two.
fn read_under(tape: Tape, routine: Routine, instant: Size) -> F64 {
  distance = routine.distance_at(instant, tape.beat_samples)
  at = distance.floor_div(steps_per_tile).floor_mod(tape.samples.size)
  share = F64(distance.floor_mod(steps_per_tile)) / F64(steps_per_tile)
  F64(tape.samples[at]) * (1.0 - share) + F64(tape.samples[(at + 1) % tape.samples.size]) * share
}

// Lets a fading sound reach zero, since arithmetic on tiny numbers is very slow.
pub fn settled(sample: F64) -> F64 {
  if sample.abs() < 1e-9 { 0.0 } else { sample }
}
