import codec
import ../rules/song { Kid }
import ../voice/listening { distortion, loudness, strongest }
import ../voice/recording { Note, Timbre }

const beat = 16_000

// Mia is alone on a belt whose voice sings 220 Hz throughout.
fn solo() -> Song {
  var piece = Song("moo ".repeat(8), List.filled(16, Note.a), 4)
  piece.tempo = 120
  piece.timbre = :voice
  piece.is_gran_heard = false
  piece.change(:mia, :speed(1, 120))
  piece.change(:mia, :speed(2, 0))
  piece.change(:mia, :speed(3, -90))
  piece
}

fn left_channel(file: [u8]) -> List<F32> {
  file[44..].chunks(4).map(frame => F32(i16.wrap(frame.le16(0) else 0)) / 32_767.0)
}

test "the file is two rounds and a second long, and says so" {
  file = wav_of(solo())
  expect file.size == 44 + 4 * (8 * beat + 32_000)
  expect codec.hex(file[..44])
    == "52494646"
      + "24c40900"
      + "57415645"
      + "666d7420"
      + "10000000"
      + "0100"
      + "0200"
      + "007d0000"
      + "00f40100"
      + "0400"
      + "1000"
      + "64617461"
      + "00c40900"
}

test "a walk, a run, a ride and a run backward are heard as the rules say" {
  sound = left_channel(wav_of(solo()))
  pitches = [0, 1, 3].map(at => strongest(sound[at * beat + 2000..at * beat + 6000], 150, 500, 10))
  expect pitches == [220, 440, 330]
  expect loudness(sound[2 * beat + 12_000..3 * beat]) < 0.0003
  expect loudness(sound[..beat]) > 0.018
}

test "the file's second round goes on from where its first ended" {
  // Mia covers a tile and a half in a round, so she starts the second halfway through a higher
  // note.
  var piece = solo()
  piece.tune[1] = :e
  sound = left_channel(wav_of(piece))
  pitches = [0, 4].map(at => strongest(sound[at * beat + 2000..at * beat + 6000], 150, 500, 10))
  expect pitches == [220, 330]
}

// Both channels of a file in which these people walk through a phrase on one note.
fn saved_walk(timbre: Timbre, is_gran_heard: Bool, kids: [Kid]) -> List<F32> {
  var piece = Song("All aboard, away we go", List.filled(16, Note.a), 8)
  piece.timbre = timbre
  piece.is_gran_heard = is_gran_heard
  for kid in kids { piece.change(kid, :on_belt(true)) }
  wav_of(piece)[44..].chunks(2).map(sample => F32(i16.wrap(sample.le16(0) else 0)) / 32_767.0)
}

test "five in unison are saved as the sum of each alone, and never reach full scale" {
  set_time_limit(180s)
  timbre = each(Timbre.all)
  together = saved_walk(timbre, true, Kid.all)
  alone = [saved_walk(timbre, true, [])] + Kid.all.map(kid => saved_walk(timbre, false, [kid]))
  expect distortion(together, alone) < 0.01
  expect together.all(sample => sample.abs() < 1.0)
}
