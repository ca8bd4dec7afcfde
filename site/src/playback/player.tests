import ../rules/scenes { Scene }
import ../rules/speed { Speed }
import ../voice/listening { distortion, loudness, strength }
import ../voice/phones { Consonant, Vowel }
import ../voice/recording { Note, Recording, Tempo, Timbre }
import ../voice/spelling { Syllable }

fn tone(beat_samples: Int) -> Tape {
  samples = List.filled_by(8 * beat_samples, i => F32(0.4 * (tau * F64(i) / 80.0).sin()))
  Tape { samples, beat_samples }
}

fn part(speed: Speed, is_heard: Bool = true) -> Part {
  Part { routine: Routine { speeds: [speed] }, is_heard }
}

// The tape is a tone of 400 Hz.
fn playing(parts: [Part]) -> Player {
  var player = Player()
  player.load(tone(8000))
  player.cast(parts)
  player.set_playing(true)
  player
}

fn listen(edit player: Player, samples: Size) -> (List<F32>, List<F32>) {
  var left = List<F32>(), right = List<F32>(), block = List.filled(200, F32(0.0))
  for _ in 0..samples / 100 {
    player.fill(edit block)
    for pair in block.chunks(2) {
      left.push(pair[0])
      right.push(pair[1])
    }
  }

  (left, right)
}

test "everyone who's heard is in the mix, at their own pitch" {
  var player = playing([part(60), part(90), part(120, is_heard: false)])
  (left, _) = listen(edit player, 4000)
  expect strength(left, 400.0) > 0.035 and strength(left, 600.0) > 0.035
  expect strength(left, 800.0) < 0.003
  expect player.beats() == 0.5
}

test "a song's parts are Gran's and then each child's, unheard if they're off the belt" {
  parts = parts_of(Scene.announcement.song())
  expect parts.map(it => Int(it.routine.speed_on(0))) == [60, 90, 30, 0, 60]
  expect parts.map(it => it.is_heard) == [true, true, true, true, false]
}

test "a pause keeps its place, and dies away" {
  var player = playing([part(60)])
  _ = listen(edit player, 4000)
  player.set_playing(false)
  expect loudness(listen(edit player, 32_000).0[30_000..]) < 0.00003
  expect player.beats() == 0.5
}

test "a new tempo goes on from the same beat" {
  var player = playing([part(60)])
  player.seek(2.5)
  player.load(tone(4000))
  _ = listen(edit player, 2000)
  expect player.beats() == 3.0
}

test "someone on the right of the hall is louder on the right" {
  var player = playing([part(60)])
  player.seek(2.25)
  (left, right) = listen(edit player, 1000)
  expect loudness(right) > 2.0 * loudness(left)
}

test "five in unison never pass full scale" {
  var player = playing(List.filled(5, part(60)))
  (left, right) = listen(edit player, 16_000)
  expect (left + right).all(sample => F64(sample).abs() <= 1.0)
}

test "a player with no tape yet is silent" {
  var player = Player()
  player.cast([part(120)])
  player.set_playing(true)
  expect loudness(listen(edit player, 500).0) == 0.0
}

test "a new routine is heard in place of the old one, and someone who leaves falls silent" {
  var player = playing([part(60), part(90)])
  _ = listen(edit player, 4000)
  player.cast([part(60, is_heard: false), part(120)])
  left = listen(edit player, 12_000).0[8000..]
  expect strength(left, 800.0) > 0.035
  expect strength(left, 400.0) < 0.003 and strength(left, 600.0) < 0.003
}

test "the mix doesn't snap a drifting child back as a round begins" {
  // Each round gains 40 samples, which is half a cycle of the tone.
  drifter = Part { routine: Routine { speeds: List.filled(23, 60) + [61] }, is_heard: true }
  var player = Player()
  player.load(tone(2400))
  player.cast([drifter])
  player.set_playing(true)
  (left, _) = listen(edit player, 25 * 2400)

  // This tone changes by at most 0.01 a sample.
  for i in 1..left.size { expect F64(left[i] - left[i - 1]).abs() < 0.013 }
}

test "going to another beat while paused makes no sound" {
  var player = playing([part(60)])
  player.set_playing(false)
  _ = listen(edit player, 1000)
  player.seek(1.0025)
  expect loudness(listen(edit player, 1000).0) == 0.0
}

fn dancer(speeds: List<Speed>, is_heard: Bool = true) -> Part {
  Part { routine: Routine { speeds }, is_heard }
}

test "a change to a beat that the sound has begun takes it back to that beat, and no further" {
  var player = playing([dancer([60, 60, 60, 60]), dancer([90, 90, 90, 90])])
  player.seek(2.25)
  player.cast([dancer([60, 60, 60, 0]), dancer([90, 90, 90, 90])])
  expect player.beats() == 2.25
  player.cast([dancer([60, 60, -120, 0]), dancer([90, 90, 90, 90])])
  expect player.beats() == 2.0
  player.cast([dancer([60, 0, -120, 0]), dancer([90, 90, 0, 90])])
  expect player.beats() == 1.0
}

test "someone who's waiting, joining or leaving doesn't take the sound back" {
  (was_heard, is_heard) = each((false, false), (false, true), (true, false))
  var player = playing([part(60, is_heard: was_heard)])
  player.seek(2.25)
  player.cast([part(90, is_heard: is_heard)])
  expect player.beats() == 2.25
}

// Both channels of these parts, for the length of the tape.
fn mix_of(tape: Tape, parts: [Part], from_beat: u8) -> List<F32> {
  var player = Player()
  player.load(tape)
  player.cast(parts)
  player.seek(F64(from_beat))
  player.set_playing(true)
  (left, right) = listen(edit player, tape.samples.size)
  left + right
}

// Unison is the loudest, so there are five singers in all, and the rest keep with the leader.
type Strays = List<Routine> where it.size <= 4

test "whatever is sung, singers together sound like the sum of each alone" (
  onset: Consonant?,
  vowel: Vowel,
  note: Note,
  timbre: Timbre,
  tempo: Tempo,
  leader: Routine?,
  strays: Strays?,
  from_beat: u8,
) {
  set_time_limit(180s)
  var syllable = Syllable { letters: "", onset: [], vowel, coda: [] }
  if onset is some(consonant) { syllable.onset.push(consonant) }
  tape = Recording { tiles: [:sung(syllable, true)], tune: [note], timbre, tempo }.tape()
  var routines: List<Routine> = strays else []
  routines.grow_by(5 - routines.size, leader else steady_walk)
  parts = routines.map(routine => Part { routine, is_heard: true })

  together = mix_of(tape, parts, from_beat)
  expect distortion(together, parts.map(one => mix_of(tape, [one], from_beat))) < 0.01
  expect together.all(sample => sample.abs() < 0.999)
}

test "the mix isn't kept clean by making Gran faint" {
  tape = Scene.announcement.song().recording().tape()
  expect loudness(mix_of(tape, [part(60)], 0)) > 0.0235
}
