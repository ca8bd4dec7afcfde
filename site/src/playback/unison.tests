import ../rules/planner { Request }
import ../voice/recording { Note }
import ./playhead { Playhead }

fn read_at(tape: Tape, routine: Routine, instant: Size) -> F64 {
  var head = Playhead()
  head.cue(tape, routine, instant)
  head.last_read
}

// At this tempo a beat isn't a round number of samples, and the last three tiles are rests.
test "a child who gains a lap of a real tape sings with Gran in the hundredth round" {
  var piece = Song("la lo lee lie low loo lay ma me", List.filled(16, Note.g), 16)
  piece.tempo = 137
  piece.change(:mia, :wish(Request { harmony: 120, start: 0, meeting: 12, may_reverse: false }))
  piece.change(:mia, :follow_wish)
  (tape, mia) = (piece.recording().tape(), piece.child(:mia).routine)
  expect mia.speeds[..12].all(pace => pace == 120)

  (apart, met) = ((99 * 16 + 2) * 14_014 + 5000, (99 * 16 + 12) * 14_014 + 5000)
  expect read_at(tape, mia, apart) != read_at(tape, steady_walk, apart)
  expect read_at(tape, mia, met) == read_at(tape, steady_walk, met)
  expect read_at(tape, mia, met) != 0.0
}
