import ./listening { loudness, strength, strongest }
import ./phrase { Phrase }

// At this tempo a beat is 16,000 samples.
fn recorded(text: Str, note: Note = :g, timbre: Timbre = :voice, tempo: Tempo = 120) -> Tape {
  Recording { tiles: Phrase.of(text).tiles, tune: List.filled(16, note), timbre, tempo }.tape()
}

test "a tape has a beat for each tile, and its rests are silent" {
  tape = recorded("la, la")
  expect tape.samples.size == 8 * 16_000
  expect tape.peaks(8).map(peak => peak > 0.0)
    == [true, false, true, false, false, false, false, false]
}

test "the voice sings its note, whatever the tempo" {
  expect strongest(recorded("moo", note: :a).samples[3000..9000], 150, 300, 5) == 220
  expect strongest(recorded("moo", note: :a, tempo: 60).samples[3000..9000], 150, 300, 5) == 220
  expect strongest(recorded("moo", note: :low_e).samples[3000..9000], 100, 250, 5) == 165
}

test "vowels have their own colors" {
  (ah, ee) = (recorded("ah").samples[2000..5000], recorded("ee").samples[2000..5000])
  expect strength(ah, 784.0) > 5.0 * strength(ee, 784.0)
  expect strength(ee, 2352.0) > 3.0 * strength(ee, 1176.0)
}

test "an s hisses high, and has no pitch" {
  start = recorded("see").samples[400..2400]
  expect 5000 < strongest(start, 200, 9000, 100) < 7500
}

test "every tile is heard, doesn't clip, and ends in silence" {
  tempo = each(50, 140)
  tape =
    recorded("strengths hmm judge oh", note: each(Note.low_d, Note.e), timbre: :both, tempo: tempo)
  for tile in tape.samples[..4 * tape.beat_samples].chunks(tape.beat_samples) {
    expect loudness(tile) > 0.08
    expect tile.all(sample => F64(sample).abs() < 1.0)
    expect F64(tile[0]).abs() < 0.005 and F64(tile[tile.size - 1]).abs() < 0.005
  }
}
